
2059567757 9186 16 2 3882
