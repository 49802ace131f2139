step report crashes
restart from post
