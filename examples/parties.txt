# One party on each line. Other names for the same party follow a colon.
Contractor: Main Contractor
Tenderer: Bidder
Subcontractor: Sub-contractor
Employer: Client
Engineer: Project Manager
