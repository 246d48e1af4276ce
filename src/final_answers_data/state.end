
2284397677 23857 40 2 5238
