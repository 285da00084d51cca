A longer pendulum swings more slowly.
