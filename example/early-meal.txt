# NAME       START END   STATUS  DETAILS
briefing     07:30 07:45 pinned  crew=all
furnace      09:00 10:30 movable crew=ben power=high
treadmill    09:30 10:30 movable crew=ana power=high kind=exercise
brunch       10:30 11:00 pinned  crew=all kind=meal
school-call  14:00 14:20 movable crew=ben link=video
