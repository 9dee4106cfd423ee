# For the same readings. This device says what kind each page turn and refresh is.
1 5000000 pulse 1
1 5202000 begin turn flash
1 5303000 begin refresh full
1 5707000 end refresh
1 5707000 end turn
1 5808000 begin turn text
1 5848400 end turn
1 5858500 begin turn text
1 5909000 end turn
1 6010000 pulse 2
