
2347979719 9956 14 2 4984
