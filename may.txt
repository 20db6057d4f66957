# May morning
pairs 4
roses scarlet gold
thorns white
figure 1 for 4
figure 6 for 8
