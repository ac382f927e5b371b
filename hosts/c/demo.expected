00:00 got sea state of 18:00
00:00 got wind of 18:00
        waiting until 03:00
00:10 got Vlissingen gauge of 00:00
        waiting until 03:00
03:00 START run 1 for 00:00
03:20 got wind of 00:00
03:45 PUBLISH run 1 for 00:00
        substitute: wind of 18:00
        substitute: Rhine flow left out
03:45 got sea state of 18:00
03:45 START run 2 for 00:00
04:30 PUBLISH run 2 for 00:00
        substitute: Rhine flow left out
04:30 got sea state of 00:00
        waiting until 09:00
06:10 got Vlissingen gauge of 06:00
        waiting until 09:00
08:30 got wind of 06:00
08:30 START run 3 for 06:00
08:40 got Rhine flow of 06:00
08:40 CANCEL run 3: better inputs
08:40 START run 4 for 06:00
09:25 PUBLISH run 4 for 06:00
09:25 got sea state of 06:00
