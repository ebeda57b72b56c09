# Legal titles that have to stay exactly as they're written, one on each line. These are made up.
Gesetz über die Beteiligung der Bürger*innen
Lehrer/-innenbildungsverordnung
