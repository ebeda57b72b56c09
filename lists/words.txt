# A word list to start from. README.md describes the format.
# masculine (nominative, genitive, plural) | feminine | neutral term | compounds
Abgeordnete | Abgeordnete
Abteilungsleiter, Abteilungsleiters, Abteilungsleiter | Abteilungsleiterin | die Abteilungsleitung, Abteilungsleitung, Abteilungsleitungen
Altenpfleger, Altenpflegers, Altenpfleger | Altenpflegerin | die Altenpflegekraft, Altenpflegekraft, Altenpflegekräfte
Anbieter, Anbieters, Anbieter | Anbieterin | die anbietende Person, Person, Personen
Angehörige | Angehörige
Angestellte | Angestellte | die angestellte Person, Person, Personen
Ansprechpartner, Ansprechpartners, Ansprechpartner | Ansprechpartnerin | die Ansprechperson, Ansprechperson, Ansprechpersonen | compounds
Antragsteller, Antragstellers, Antragsteller | Antragstellerin | die antragstellende Person, Person, Personen
Anwalt, Anwalts, Anwälte | Anwältin
Anwohner, Anwohners, Anwohner | Anwohnerin | Anwohnende
Arbeiter, Arbeiters, Arbeiter | Arbeiterin | die Arbeitskraft, Arbeitskraft, Arbeitskräfte
Arbeitgeber, Arbeitgebers, Arbeitgeber | Arbeitgeberin | Arbeitgebende
Arbeitnehmer, Arbeitnehmers, Arbeitnehmer | Arbeitnehmerin | Beschäftigte
Arzt, Arztes, Ärzte | Ärztin
Assistent, Assistenten, Assistenten | Assistentin | die Assistenzkraft, Assistenzkraft, Assistenzkräfte | compounds
Autor, Autors, Autoren | Autorin
Bauer, Bauern, Bauern | Bäuerin
Beamte | Beamtin | die verbeamtete Person, Person, Personen
Bearbeiter, Bearbeiters, Bearbeiter | Bearbeiterin | Bearbeitende | compounds
Beauftragte | Beauftragte | die beauftragte Person, Person, Personen
Berater, Beraters, Berater | Beraterin | die Beratungskraft, Beratungskraft, Beratungskräfte
Beschäftigte | Beschäftigte | die beschäftigte Person, Person, Personen
Besucher, Besuchers, Besucher | Besucherin | Besuchende | compounds
Betreuer, Betreuers, Betreuer | Betreuerin | die Betreuungsperson, Betreuungsperson, Betreuungspersonen
Bewerber, Bewerbers, Bewerber | Bewerberin | Bewerbende
Bewohner, Bewohners, Bewohner | Bewohnerin
Bürger, Bürgers, Bürger | Bürgerin
Chef, Chefs, Chefs | Chefin
Direktor, Direktors, Direktoren | Direktorin
Dozent, Dozenten, Dozenten | Dozentin | Dozierende | compounds
Eigentümer, Eigentümers, Eigentümer | Eigentümerin
Einwohner, Einwohners, Einwohner | Einwohnerin
Empfänger, Empfängers, Empfänger | Empfängerin
Erzieher, Erziehers, Erzieher | Erzieherin | die pädagogische Fachkraft, Fachkraft, Fachkräfte
Experte, Experten, Experten | Expertin | die Fachkraft, Fachkraft, Fachkräfte
Fahrer, Fahrers, Fahrer | Fahrerin | Fahrende | compounds
Forscher, Forschers, Forscher | Forscherin | Forschende | compounds
Freund, Freundes, Freunde | Freundin
Helfer, Helfers, Helfer | Helferin | Helfende
Ingenieur, Ingenieurs, Ingenieure | Ingenieurin
Inhaber, Inhabers, Inhaber | Inhaberin
Journalist, Journalisten, Journalisten | Journalistin
Kandidat, Kandidaten, Kandidaten | Kandidatin | Kandidierende
Kollege, Kollegen, Kollegen | Kollegin
Krankenpfleger, Krankenpflegers, Krankenpfleger | Krankenpflegerin | die Krankenpflegekraft, Krankenpflegekraft, Krankenpflegekräfte
Kunde, Kunden, Kunden | Kundin
Künstler, Künstlers, Künstler | Künstlerin | Kunstschaffende
Lehrer, Lehrers, Lehrer | Lehrerin | die Lehrkraft, Lehrkraft, Lehrkräfte | compounds
Leiter, Leiters, Leiter | Leiterin | die Leitung, Leitung, Leitungen
Leser, Lesers, Leser | Leserin | Lesende
Meister, Meisters, Meister | Meisterin
Mieter, Mieters, Mieter | Mieterin | die Mietpartei, Mietpartei, Mietparteien
Minister, Ministers, Minister | Ministerin
Mitarbeiter, Mitarbeiters, Mitarbeiter | Mitarbeiterin | Mitarbeitende | compounds
Nachbar, Nachbarn, Nachbarn | Nachbarin
Nutzer, Nutzers, Nutzer | Nutzerin | Nutzende | compounds
Partner, Partners, Partner | Partnerin
Patient, Patienten, Patienten | Patientin
Pfleger, Pflegers, Pfleger | Pflegerin | die Pflegekraft, Pflegekraft, Pflegekräfte
Politiker, Politikers, Politiker | Politikerin
Polizist, Polizisten, Polizisten | Polizistin | die Polizeikraft, Polizeikraft, Polizeikräfte
Präsident, Präsidenten, Präsidenten | Präsidentin
Professor, Professors, Professoren | Professorin
Projektleiter, Projektleiters, Projektleiter | Projektleiterin | die Projektleitung, Projektleitung, Projektleitungen
Prüfer, Prüfers, Prüfer | Prüferin | die prüfende Person, Person, Personen
Rat, Rates, Räte | Rätin
Referent, Referenten, Referenten | Referentin
Rentner, Rentners, Rentner | Rentnerin
Richter, Richters, Richter | Richterin
Schüler, Schülers, Schüler | Schülerin
Schulleiter, Schulleiters, Schulleiter | Schulleiterin | die Schulleitung, Schulleitung, Schulleitungen
Sekretär, Sekretärs, Sekretäre | Sekretärin
Senior, Seniors, Senioren | Seniorin
Sprecher, Sprechers, Sprecher | Sprecherin
Stellvertreter, Stellvertreters, Stellvertreter | Stellvertreterin | die Stellvertretung, Stellvertretung, Stellvertretungen
Student, Studenten, Studenten | Studentin | Studierende | compounds
Techniker, Technikers, Techniker | Technikerin
Teilnehmer, Teilnehmers, Teilnehmer | Teilnehmerin | Teilnehmende | compounds
Unternehmer, Unternehmers, Unternehmer | Unternehmerin
Verbraucher, Verbrauchers, Verbraucher | Verbraucherin
Vertreter, Vertreters, Vertreter | Vertreterin | die Vertretung, Vertretung, Vertretungen
Vorsitzende | Vorsitzende | der Vorsitz, Vorsitzes, Vorsitze | compounds
Wähler, Wählers, Wähler | Wählerin | Wählende
Wirt, Wirts, Wirte | Wirtin
Wissenschaftler, Wissenschaftlers, Wissenschaftler | Wissenschaftlerin
Zeuge, Zeugen, Zeugen | Zeugin
