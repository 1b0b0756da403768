
1257077994 6658 14 2 3889
