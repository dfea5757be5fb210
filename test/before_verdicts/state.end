
3654865311 12753 25 2 5730
