.new-journey {
  display: flex;
  flex-flow: row wrap;
  align-items: end;
  gap: 10px;
  margin-top: 6px;
  max-width: none;
}

.new-journey > * { margin: 0; align-self: end }
.new-journey input { width: 6em }
.new-journey p { padding-bottom: 5px }
