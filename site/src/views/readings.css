.flow-bar {
  display: inline-block;
  width: 10rem;
  padding-bottom: 5px;
  background: linear-gradient(var(--water), var(--water)) left bottom no-repeat;
  print-color-adjust: exact;
}
