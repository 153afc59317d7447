.note { overflow-wrap: anywhere }
.note small { white-space: normal }
