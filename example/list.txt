# One week's list. The services and shows are made up.

service Flixly, 15.49
  price 17.99 from 2027-03-01
  show Harbor Lights
    S1E1-8   52m from 2025-10-03
    S2E1-8   52m from 2026-11-06
  show The Long Bake
    S1E1-10  58m from 2026-09-01

service Prism, 9.99
  show Orbit Nine
    S1E1-10  45m from 2025-02-01 until 2027-01-24
    S2E1-12  45m from 2026-02-01 until 2027-01-24

service Maple+, 11.99
  show The Cartographer
    S1E1-9   55m from 2027-01-17 weekly

service Lantern, 7.99
  show Village Vets
    S1E1-12  28m from 2024-05-01 until 2027-03-15
    S2E1-12  28m from 2025-05-01 until 2027-03-15

service Summit, 12.99
  show Cold Ledger
    S1E1-6   60m from 2026-08-14
    S2E1-6   60m from 2027-04-09
