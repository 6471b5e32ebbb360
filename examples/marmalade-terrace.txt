house: 14 Marmalade Terrace

floor 2: Attic
floor 1: Landing, Bathroom, Bedroom, Nursery
floor 0: Parlor, Hall, Kitchen

door: Hall, Parlor
door: Hall, Kitchen
door: Hall, Landing, 30s
door: Landing, Bathroom
door: Landing, Bedroom
door: Bedroom, Nursery
door: Landing, Attic, 45s

1927-01-05 03:10:40, Cook, Kitchen
03:11:05, The Lodger, Hall
03:12:05, Aunt Maud, Landing
03:12:16, Little Edwin, Nursery
03:12:50, Aunt Maud, Bedroom
03:13:20, The Lodger, Attic
