.report {
  position: absolute;
  top: 16px;
  left: 16px;
  display: flex;
  flex-direction: column;
  gap: 10px;
  width: 320px;
  max-height: calc(100% - 170px);
  padding: 18px;
  overflow-y: auto;
  outline: none;
}

.report > * { margin: 0 }
h1 { font-size: 2.1rem; line-height: 1 }
footer { display: grid; grid-template-columns: 1fr 1fr; gap: 6px }
footer .primary { grid-column: span 2 }
