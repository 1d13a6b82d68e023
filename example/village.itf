SCNT
Three parcels. 101 and 102 share a disputed, curved boundary, and the round 103 is a hole in 101.
////
MTID Village
MODL Village
TOPI Liegenschaften
TABL Grundstueck
OBJE 1 101 Obere_Matte 0 19870401
OBJE 2 102 @ 0 @
OBJE 3 103 Beim_Brunnen \
CONT 1 20240115
ETAB
TABL Liegenschaft_Geometrie
OBJE 1 @
STPT 2600040.000 1200000.000
LIPT 2600000.000 1200000.000
LIPT 2600000.000 1200040.000
LIPT 2600040.000 1200040.000
ELIN
OBJE 2 1
STPT 2600015.000 1200020.000
ARCP 2600020.000 1200025.000
LIPT 2600025.000 1200020.000
ARCP 2600020.000 1200015.000
LIPT 2600015.000 1200020.000
ELIN
OBJE 3 0
STPT 2600040.000 1200040.000
ARCP 2600050.000 1200020.000
LIPT 2600040.000 1200000.000
ELIN
OBJE 4 @
STPT 2600040.000 1200000.000
LIPT 2600080.000 1200000.000
LIPT 2600080.000 1200040.000
LIPT 2600040.000 1200040.000
ELIN
ETAB
TABL Liegenschaft
OBJE 11 1 2600049.999 1200020.000 1801
OBJE 12 2 2600050.001 1200020.000 1320
OBJE 13 3 2600020.000 1200020.000 79
ETAB
ETOP
EMOD
ENDE
