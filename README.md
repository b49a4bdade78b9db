# Spelling a name consistently

An HTTP service that turns an Arabic name into a newsroom's house English spelling.
