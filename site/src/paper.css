.paper { width: 28rem }
