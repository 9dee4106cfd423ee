# BOOT TIME and what happened. This device's clock is 5 s ahead, and runs 1% fast.
1 5000000 pulse 1
1 5202000 begin turn
1 5303000 begin refresh
1 5707000 end refresh
1 5707000 end turn
1 5808000 begin radio
1 5909000 end radio
1 6010000 pulse 2
