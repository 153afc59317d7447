.note { overflow-wrap: anywhere }
