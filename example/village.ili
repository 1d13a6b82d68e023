TRANSFER Village;

DOMAIN
  LKoord = COORD2 2460000.000 1045000.000
                  2870000.000 1310000.000;

MODEL Village

  TOPIC Liegenschaften =

    TABLE Grundstueck =
      Nummer: TEXT*12;
      Flurname: OPTIONAL TEXT*30;
      Gueltigkeit: (rechtskraeftig, streitig);
      Eintrag: OPTIONAL DATE;
    IDENT Nummer;
    END Grundstueck;

    TABLE Liegenschaft =
      Liegenschaft_von: -> Grundstueck;  !! Beziehung 1-mc
      Geometrie: AREA WITH (STRAIGHTS, ARCS) VERTEX LKoord
        WITHOUT OVERLAPS > 0.050
        LINEATTR =
          Linienart: OPTIONAL (streitig, unvollstaendig);
        END;
      Flaechenmass: DIM2 1 999999999;
    NO IDENT
    END Liegenschaft;

  END Liegenschaften.

END Village.

FORMAT FREE;

CODE
  BLANK = DEFAULT, UNDEFINED = DEFAULT, CONTINUE = DEFAULT;
  TID = ANY;
END.
