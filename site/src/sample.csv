Order,Office,Item,Ordered,Shipped
A-101,London,Walnut desk,03/02/2026,06/02/2026
A-102,Osaka,Paper lanterns,26/01/09,26/01/14
A-103,Chicago,Filing cabinet,1/5/26,1/9/26
A-104,Berlin,Drafting stool,05.01.2026,08.01.2026
A-105,Toronto,Maple shelves,02/03/26,02/06/26
A-106,London,Brass lamp,25/02/2026,02/03/2026
A-107,Osaka,Cedar tray,46058,46062
A-108,Chicago,Swivel chair,Wed 3/4/26,3/9/26
A-109,Berlin,Plan chest,09.02.2026,03.03.2026
A-110,Toronto,Wool rug,03/04/26,03/09/26
A-111,London,Coat stand,04/03/26,11 March 2026
A-112,Osaka,Folding screen,26/03/02,46087
A-113,Chicago,Steel lockers,4/2/26,"Apr 7, 2026"
A-114,Berlin,Wall clock,2. März 2026,06.03.2026
A-115,Toronto,Boot rack,04/07/26,04/10/26
A-116,London,Oak bookcase,27/04/2026,31/04/2026
A-117,Osaka,Tea table,46121,46125
A-118,Chicago,Desk fan,5/6/26,Mon 5/11/26
A-119,Berlin,Felt pinboard,07.04.26,10.04.26
A-120,Toronto,Reading chair,05/05/26,05/08/26
A-121,London,Umbrella stand,05/06/2026,09/06/2026
A-122,Osaka,Bamboo blind,26/05/11,26/05/12
A-123,Chicago,Card table,6/1/26,6/3/26
A-124,Berlin,Floor lamp,04.05.2026,12. Mai 2026
A-125,Toronto,Pine bench,06/02/26,next week
A-126,,Step ladder,07/08/2026,07/10/2026
A-127,London,Hat box,01/07/2026,
