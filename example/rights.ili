TRANSFER Rights;

DOMAIN
  LKoord = COORD2 2460000.000 1045000.000
                  2870000.000 1310000.000;

MODEL Rights

  TOPIC Liegenschaften =

    TABLE Liegenschaft =
      Nummer: TEXT*12;
      Geometrie: AREA WITH (STRAIGHTS, ARCS) VERTEX LKoord
        WITHOUT OVERLAPS > 0.050;
    NO IDENT
    END Liegenschaft;

    TABLE SelbstRecht =
      Nummer: TEXT*12;
      Art: (Baurecht, Quellenrecht);
      Geometrie: SURFACE WITH (STRAIGHTS, ARCS) VERTEX LKoord
        WITHOUT OVERLAPS > 0.050;
    NO IDENT
    END SelbstRecht;

  END Liegenschaften.

END Rights.

FORMAT FREE;

CODE
  BLANK = DEFAULT, UNDEFINED = DEFAULT, CONTINUE = DEFAULT;
  TID = ANY;
END.
