.paper { width: 28rem }
.issued { text-align: center }
.issued p { font-size: 3.5rem }
