# By the time that the job is restarted, the east region has sent tomorrow's sales.
normally west.check returns 4
step post crashes
restart from east.check
  arrive EAST.SALES#42
