.page { max-width: 44rem }
.file-name { overflow-wrap: anywhere }
.format ul { margin: 0 }
