parking floors at each sway: [40, 40, 40, 40, 40, 40, 40, 40, 40, 40], total of the waiting times: 1440000
parking floors at each sway: [40, 40, 40, 40, 40, 40, 40, 40, 40, 40], total of the waiting times: 1440000
parking floors at each sway: [80, 80, 80, 80, 76, 74, 72, 70, 66, 64], total of the waiting times: 2675652
parking floors at each sway: [80, 80, 80, 78, 76, 74, 70, 68, 66, 62], total of the waiting times: 2647938
parking floors at each sway: [111, 0, 0, 0, 0, 0, 0, 0, 0, 0], total of the waiting times: 443895
parking floors at each sway: [111, 101, 0, 0, 0, 0, 0, 0, 0, 0], total of the waiting times: 794241
parking floors at each sway: [143, 119, 88, 52, 32, 26, 0, 0, 0, 0], total of the waiting times: 1678039
parking floors at each sway: [143, 120, 86, 48, 34, 30, 0, 0, 0, 0], total of the waiting times: 1681993
parking floors at each sway: [50, 50, 50, 50, 50, 50, 50, 48, 48, 46], total of the waiting times: 1771362
parking floors at each sway: [50, 50, 50, 50, 50, 50, 50, 50, 50, 48], total of the waiting times: 1792840
parking floors at each sway: [50, 50, 50, 50, 46, 42, 40, 38, 36, 34], total of the waiting times: 1570354
parking floors at each sway: [50, 50, 50, 50, 48, 44, 42, 40, 38, 36], total of the waiting times: 1613436
