SCNT
The parcel 101, and the building right 901 on a part of it.
////
MTID Rights
MODL Rights
TOPI Liegenschaften
TABL Liegenschaft_Geometrie
OBJE 1
STPT 2600000.000 1200000.000
LIPT 2600040.000 1200000.000
LIPT 2600040.000 1200040.000
LIPT 2600000.000 1200040.000
LIPT 2600000.000 1200000.000
ELIN
ETAB
TABL Liegenschaft
OBJE 11 101 2600020.000 1200020.000
ETAB
TABL SelbstRecht
OBJE 21 901 0
ETAB
TABL SelbstRecht_Geometrie
OBJE 1 21
STPT 2600005.000 1200005.000
LIPT 2600025.000 1200005.000
LIPT 2600025.000 1200015.000
LIPT 2600005.000 1200015.000
LIPT 2600005.000 1200005.000
ELIN
ETAB
ETOP
EMOD
ENDE
