parking floors at each sway: [40, 40, 40, 40, 40, 40, 40, 40, 40, 40], total of the waiting times: 1440000
parking floors at each sway: [40, 40, 40, 40, 40, 40, 40, 40, 40, 40], total of the waiting times: 1440000
parking floors at each sway: [80, 80, 80, 80, 76, 74, 72, 70, 66, 64], total of the waiting times: 2675540
parking floors at each sway: [80, 80, 80, 78, 76, 74, 70, 68, 66, 62], total of the waiting times: 2647804
parking floors at each sway: [111, 0, 0, 0, 0, 0, 0, 0, 0, 0], total of the waiting times: 441753
parking floors at each sway: [111, 101, 0, 0, 0, 0, 0, 0, 0, 0], total of the waiting times: 792592
parking floors at each sway: [143, 119, 88, 50, 30, 24, 0, 0, 0, 0], total of the waiting times: 1655138
parking floors at each sway: [143, 120, 84, 46, 32, 26, 0, 0, 0, 0], total of the waiting times: 1644801
parking floors at each sway: [50, 50, 50, 50, 50, 50, 50, 48, 46, 44], total of the waiting times: 1757012
parking floors at each sway: [50, 50, 50, 50, 50, 50, 50, 50, 48, 48], total of the waiting times: 1785680
parking floors at each sway: [50, 50, 50, 48, 44, 42, 38, 36, 34, 30], total of the waiting times: 1520014
parking floors at each sway: [50, 50, 50, 50, 46, 42, 40, 38, 36, 34], total of the waiting times: 1570278
