.notice > button { align-self: center }
