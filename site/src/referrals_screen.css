h1 { overflow-wrap: anywhere }
.row { justify-content: space-between }
