
1793708162 6893 11 2 3772
