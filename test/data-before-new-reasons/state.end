
3033844489 3098 13 2 2194
