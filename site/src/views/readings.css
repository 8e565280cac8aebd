.flow-bar {
  display: inline-block;
  width: 10rem;
  padding-bottom: 5px;
  background: linear-gradient(var(--water), var(--water)) right bottom no-repeat;
  text-align: right;
  print-color-adjust: exact;
}
