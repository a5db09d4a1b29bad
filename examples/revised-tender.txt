Mill Lane Footbridge

1 Definitions

1.1 "Works" means everything that the Contractor shall design and build.
1.2 "Night" means the hours from 19:00 to 07:00.

2 Submitting a tender

2.1 Each Tenderer must, not later than 21 May 2027, submit (a) a priced bill;
    (b) a programme; and (c) two references. Late bids shall be returned unopened.

3 Working on the site

3.1 While the road is open, the Contractor shall:
    (a) keep the footway clear;
    (b) at Night:
        (i)  light:
             - each excavation; and
             - the site entrance;
        (ii) not use a breaker; and
    (c) put up signs reading "Cyclists must dismount",
    except where the Engineer agrees otherwise in writing.

3.2 The Contractor shall not enter the river unless:
    (a) it holds a permit; and
    (b) the water is below the red mark.

3.3 The Contractor shall wash the wheels of every lorry.

3.4 No Subcontractor may burn waste or store fuel on the bank. This does not
    apply to fuel in bunded tanks.

3.5 If the Contractor finds asbestos, it shall stop work, and the Engineer may
    close the site.
