
1545127086 14820 29 3 5936
