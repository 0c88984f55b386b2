# Words That Wriggle

A puzzle for the terminal, in which the words that you type steer a worm around a garden.

    stet build -o tmp/wriggle
    tmp/wriggle
