# Times in Your Time

A chat broker that finds the dates and times in each message, and restates them for every reader's clock and working week.
