.paper { width: 28rem }
.issued { gap: 1.25rem; text-align: center }
.issued p { font-size: 3.5rem }
