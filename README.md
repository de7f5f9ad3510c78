# swapring

Finds rings of residents who want each other's parking spaces, and completes each exchange as a
whole. `swapring --help` lists the commands.
