parking floors at each sway: [40, 40, 40, 40, 40, 40, 40, 40, 40, 40], total of the waiting times: 1440000
parking floors at each sway: [40, 40, 40, 40, 40, 40, 40, 40, 40, 40], total of the waiting times: 1440000
parking floors at each sway: [80, 80, 80, 80, 76, 74, 72, 70, 66, 64], total of the waiting times: 2675540
parking floors at each sway: [80, 80, 80, 78, 76, 74, 70, 68, 66, 62], total of the waiting times: 2647804
parking floors at each sway: [110, 0, 0, 0, 0, 0, 0, 0, 0, 0], total of the waiting times: 437842
parking floors at each sway: [110, 100, 0, 0, 0, 0, 0, 0, 0, 0], total of the waiting times: 785252
parking floors at each sway: [142, 118, 86, 49, 29, 23, 0, 0, 0, 0], total of the waiting times: 1629577
parking floors at each sway: [142, 119, 83, 45, 31, 26, 0, 0, 0, 0], total of the waiting times: 1626386
parking floors at each sway: [50, 50, 50, 50, 50, 50, 50, 48, 46, 44], total of the waiting times: 1757012
parking floors at each sway: [50, 50, 50, 50, 50, 50, 50, 50, 48, 48], total of the waiting times: 1785680
parking floors at each sway: [50, 50, 50, 48, 44, 42, 38, 36, 34, 30], total of the waiting times: 1520014
parking floors at each sway: [50, 50, 50, 50, 46, 42, 40, 38, 36, 34], total of the waiting times: 1570278
