{
  "site/src/app.Say.title: Two Spellings, One Reader": "Dos escrituras, una lectura",
  "site/src/app.Say.undo: Undo": "Deshacer",
  "site/src/app.Say.redo: Redo": "Rehacer",
  "site/src/app.Say.steps: Steps": "Pasos",
  "site/src/app.Say.texts: Texts": "Textos",
  "site/src/app.Say.side_by_side: Side by side": "Comparación",
  "site/src/app.Say.patterns: Patterns": "Patrones",
  "site/src/app.Say.exempt: Exempt words": "Palabras exentas",
  "site/src/app.Say.words: Word differences": "Palabras distintas",
  "site/src/app.Say.shared_text: Shared text": "Texto común",
  "site/src/app.Say.style_sheet: Style sheet": "Hoja de estilo",
  "site/src/app.Say.next: Next: {step}": "Siguiente: {step}",
  "site/src/app.Say.needs_texts: There’s nothing to compare until both versions of the story are in.": "Para comparar hacen falta las dos versiones del cuento.",
  "site/src/app.Say.add_texts: Add the texts": "Agregar los textos",
  "site/src/app.Say.agreements: Agreements": "Acuerdos",
  "site/src/app.Say.needs_story: This step needs a story, in one version or two.": "Para este paso hace falta un cuento, en una versión o en dos.",
  "site/src/app.Say.go_on_alone: Go on with one version": "Seguir con una sola versión",
  "site/src/views/agreed_rules.Say.heading: Rules": "Reglas",
  "site/src/views/agreed_rules.Say.no_rules: There are no rules yet.": "Todavía no hay reglas.",
  "site/src/views/agreed_rules.Say.add_rule: Add a rule": "Agregar una regla",
  "site/src/views/agreed_rules.Say.edit_rule: Edit the rule": "Editar la regla",
  "site/src/views/agreed_rules.Say.ours: Our form": "Nuestra forma",
  "site/src/views/agreed_rules.Say.other: The other form": "La otra forma",
  "site/src/views/agreed_rules.Say.forms_hint: Leave one of them empty for no letter.": "Dejen una vacía para indicar ninguna letra.",
  "site/src/views/agreed_rules.Say.places: At any of these places": "En cualquiera de estos lugares",
  "site/src/views/agreed_rules.Say.place: Place {number}": "Lugar {number}",
  "site/src/views/agreed_rules.Say.letters: Letters for place {number}": "Letras del lugar {number}",
  "site/src/views/agreed_rules.Say.remove_place: Remove place {number}": "Quitar el lugar {number}",
  "site/src/views/agreed_rules.Say.add_place: Add a place": "Agregar un lugar",
  "site/src/views/agreed_rules.Say.anywhere: Anywhere": "En cualquier parte",
  "site/src/views/agreed_rules.Say.at_start: At a word’s start": "Al inicio de la palabra",
  "site/src/views/agreed_rules.Say.at_end: At a word’s end": "Al final de la palabra",
  "site/src/views/agreed_rules.Say.after: After": "Después de",
  "site/src/views/agreed_rules.Say.before: Before": "Antes de",
  "site/src/views/agreed_rules.Say.two_after: Two letters after": "Dos letras después de",
  "site/src/views/agreed_rules.Say.two_before: Two letters before": "Dos letras antes de",
  "site/src/views/agreed_rules.Say.needs_forms: A rule needs two different forms, with no spaces or punctuation.": "Una regla necesita dos formas distintas, sin espacios ni puntuación.",
  "site/src/views/agreed_rules.Say.needs_letters: Type the letters for each place, with no spaces or punctuation.": "Escriban las letras de cada lugar, sin espacios ni puntuación.",
  "site/src/views/agreed_rules.Say.has_rule: These two forms have a rule already, which you can edit: {rule}.": "Estas dos formas ya tienen una regla, que pueden editar: {rule}.",
  "site/src/views/agreed_words.Say.heading: Words": "Palabras",
  "site/src/views/agreed_words.Say.lead: A word outranks every rule. If its two spellings are the same, it stays as it is.": "Una palabra pesa más que cualquier regla. Si sus dos escrituras son iguales, queda como está.",
  "site/src/views/agreed_words.Say.no_words: There are no words yet.": "Todavía no hay palabras.",
  "site/src/views/agreed_words.Say.add_word: Add a word": "Agregar una palabra",
  "site/src/views/agreed_words.Say.edit_word: Edit the word": "Editar la palabra",
  "site/src/views/agreed_words.Say.pasted: Pasted spelling": "Escritura del texto pegado",
  "site/src/views/agreed_words.Say.ours: Our spelling": "Nuestra escritura",
  "site/src/views/agreed_words.Say.actions: Edit or remove": "Editar o quitar",
  "site/src/views/agreed_words.Say.needs_words: Each spelling has to be one word.": "Cada escritura tiene que ser una sola palabra.",
  "site/src/views/agreed_words.Say.has_word: {word} is in the list already, and you can edit it there.": "{word} ya está en la lista, y ahí la pueden editar.",
  "site/src/views/agreements_step.Say.heading: Agreements for every story": "Acuerdos para todos los cuentos",
  "site/src/views/agreements_step.Say.lead: When a story comes in just one version, these propose your spellings for it. They change nothing in a story that has two.": "Cuando un cuento llega en una sola versión, con ellos se propone cómo lo escribirían ustedes. No cambian nada en un cuento que tiene dos.",
  "site/src/views/agreements_step.Say.download: Download agreements": "Descargar los acuerdos",
  "site/src/views/agreements_step.Say.file_name: agreements.json": "acuerdos.json",
  "site/src/views/agreements_step.Say.open_file: Open agreements": "Abrir acuerdos",
  "site/src/views/agreements_step.Say.question: Replace your agreements, letter groups and exempt words with those in this file?": "¿Reemplazar sus acuerdos, grupos de letras y palabras exentas por los de este archivo?",
  "site/src/views/agreements_step.Say.accept: Replace them": "Reemplazarlos",
  "site/src/views/agreements_step.Say.unreadable: That file can’t be read as agreements, so nothing has changed.": "Ese archivo no se puede leer como acuerdos, así que nada cambió.",
  "site/src/views/change_list.Say.heading: Every change, and the choice behind it": "Cada cambio y la decisión que lo explica",
  "site/src/views/change_list.Say.was: Was": "Antes",
  "site/src/views/change_list.Say.now: Now": "Ahora",
  "site/src/views/change_list.Say.cause: Your choice": "Su decisión",
  "site/src/views/change_list.Say.times: Times": "Veces",
  "site/src/views/change_list.Say.word_choice: Word difference": "Palabra distinta",
  "site/src/views/change_list.Say.exemption: Exempt word": "Palabra exenta",
  "site/src/views/change_list.Say.whole_spelling: One spelling throughout": "Una sola escritura en todo el texto",
  "site/src/views/change_list.Say.proposal: Accepted proposal": "Propuesta aceptada",
  "site/src/views/change_list.Say.own_spelling: Your own spelling": "Su propia escritura",
  "site/src/views/change_list.Say.apostrophes: Apostrophes": "Apóstrofos",
  "site/src/views/exempt_words.Say.exempt: Words to keep as written": "Palabras que se conservan tal cual",
  "site/src/views/exempt_words.Say.heading: Leave names and local words as they are": "Dejen como están los nombres y las palabras locales",
  "site/src/views/exempt_words.Say.lead: An exempt word stays exactly as written, whatever else you choose. If the versions differ only in how they spell it, the text gets the spelling that you exempt.": "Una palabra exenta queda tal como está escrita, decidan lo que decidan. Si las versiones solo difieren en su escritura, el texto lleva la que ustedes marquen.",
  "site/src/views/exempt_words.Say.hint: Type a word and press Enter. End it with a hyphen to cover its suffixes too: «Qosqo-» covers «Qosqopi».": "Escriban una palabra y presionen Enter. Con un guion al final incluye sus sufijos: «Qosqo-» incluye «Qosqopi».",
  "site/src/views/exempt_words.Say.not_found: Not in this story: {entries}": "No aparece en este cuento: {entries}",
  "site/src/views/exempt_words.Say.names: These look like names": "Parecen nombres propios",
  "site/src/views/exempt_words.Say.no_names: No word has a capital in the middle of a sentence.": "Ninguna palabra lleva mayúscula en medio de una oración.",
  "site/src/views/exporting.Say.copy_text: Copy": "Copiar",
  "site/src/views/exporting.Say.download: Download": "Descargar",
  "site/src/views/exporting.Say.print: Print": "Imprimir",
  "site/src/views/exporting.Say.copied: Copied.": "Copiado.",
  "site/src/views/exporting.Say.not_copied: This browser wouldn’t copy it. Try Download.": "Este navegador no permitió copiarlo. Prueben con Descargar.",
  "site/src/views/keep_button.Say.keep: Keep this story’s agreements": "Guardar los acuerdos de este cuento",
  "site/src/views/keep_button.Say.waits: This is available once a story is in, and everything in it is decided.": "Estará disponible cuando haya un cuento y todo en él esté decidido.",
  "site/src/views/keep_button.Say.kept: This story’s agreements are kept.": "Se guardaron los acuerdos de este cuento.",
  "site/src/views/keep_button.Say.question: Keeping this story would change these agreements": "Al guardar este cuento cambiarían estos acuerdos",
  "site/src/views/keep_button.Say.rule: The rule {was}, would become {now}.": "La regla {was}, pasaría a ser {now}.",
  "site/src/views/keep_button.Say.word: The word {word} would be written {now}, and no longer {was}.": "La palabra {word} se escribiría {now}, y ya no {was}.",
  "site/src/views/keep_button.Say.accept: Change them": "Cambiarlos",
  "site/src/views/keep_button.Say.decline: Cancel": "Cancelar",
  "site/src/views/loose_ends.Say.heading: {count, plural, one {# more word could follow your choices} other {# more words could follow your choices}}": "{count, plural, one {# palabra más podría seguir sus decisiones} other {# palabras más podrían seguir sus decisiones}}",
  "site/src/views/loose_ends.Say.lead: These lack a pattern’s usual neighbors, or have no partner in the other version. Each stays as it is unless you press it.": "No tienen las letras vecinas habituales del patrón, o no tienen pareja en la otra versión. Cada una queda como está si no la presionan.",
  "site/src/views/loose_ends.Say.respell_all: Respell them all": "Cambiarlas todas",
  "site/src/views/parts.Say.version: Version {letter}": "Versión {letter}",
  "site/src/views/parts.Say.edit_it: Edit": "Editar",
  "site/src/views/parts.Say.edit_named: Edit: {name}": "Editar: {name}",
  "site/src/views/parts.Say.remove: Remove": "Quitar",
  "site/src/views/parts.Say.remove_named: Remove: {name}": "Quitar: {name}",
  "site/src/views/parts.Say.save: Save": "Guardar",
  "site/src/views/parts.Say.cancel: Cancel": "Cancelar",
  "site/src/views/parts.Say.show_all: Show all {count}": "Ver los {count}",
  "site/src/views/parts.Say.show_fewer: Show fewer": "Ver menos",
  "site/src/views/pattern_cards.Say.exempt: Exempt": "Exenta",
  "site/src/views/pattern_cards.Say.heading: Settle each convention once": "Acuerden cada convención una sola vez",
  "site/src/views/pattern_cards.Say.lead: These substitutions turn up in two or more different words. A form that you choose is used in all of its examples. Press it again to take the choice back.": "Estas sustituciones aparecen en dos o más palabras diferentes. La forma que elijan se usa en todos sus ejemplos. Presiónenla otra vez para retirar la decisión.",
  "site/src/views/pattern_cards.Say.no_patterns: No substitution turns up in two different words, so there are no patterns to settle.": "Ninguna sustitución aparece en dos palabras diferentes, así que no hay patrones que acordar.",
  "site/src/views/pattern_cards.Say.undecided: Not decided": "Sin decidir",
  "site/src/views/pattern_cards.Say.decided: Decided": "Decidido",
  "site/src/views/pattern_cards.Say.examples: {count, plural, one {# example} other {# examples}}": "{count, plural, one {# ejemplo} other {# ejemplos}}",
  "site/src/views/pattern_cards.Say.counterexamples: {count, plural, =0 {No counterexamples among the paired words} one {# counterexample} other {# counterexamples}}": "{count, plural, =0 {No hay contraejemplos entre las palabras emparejadas} one {# contraejemplo} other {# contraejemplos}}",
  "site/src/views/pattern_cards.Say.here_too: Use {form} here too": "Aquí también {form}",
  "site/src/views/pattern_cards.Say.goes_along: Follows your choice": "Sigue su decisión",
  "site/src/views/pattern_cards.Say.word_by_word: This choice holds only for these words. Both versions have {other} in at least as many counterexamples as there are examples.": "Esta decisión vale solo para estas palabras. Hay al menos tantos contraejemplos con {other} en las dos versiones como ejemplos.",
  "site/src/views/press_list.Say.heading: Presses that you can take back": "Decisiones que pueden retirar",
  "site/src/views/press_list.Say.throughout: {spelling} throughout": "{spelling} en todo el texto",
  "site/src/views/press_list.Say.one_word: {spelling} throughout, for {a} and {b}": "{spelling} en todo el texto, para {a} y {b}",
  "site/src/views/press_list.Say.different: {a} and {b} are different words": "{a} y {b} son palabras distintas",
  "site/src/views/press_list.Say.take_back: Take back": "Retirar",
  "site/src/views/press_list.Say.take_back_press: Take back: {press}": "Retirar: {press}",
  "site/src/views/proposal_list.Say.open: Still open: {count, plural, one {# proposal} other {# proposals}}.": "Falta decidir: {count, plural, one {# propuesta} other {# propuestas}}.",
  "site/src/views/proposal_list.Say.all_decided: No proposal is open, so everything is decided.": "No queda ninguna propuesta abierta, así que todo está decidido.",
  "site/src/views/proposal_list.Say.heading: What your agreements propose": "Lo que proponen sus acuerdos",
  "site/src/views/proposal_list.Say.lead: A proposal is a guess, so read it first. Your press holds at every place of the word, and each keeps its capitals.": "Una propuesta es una suposición, así que léanla primero. Su decisión vale en todos los lugares de la palabra, y cada uno conserva sus mayúsculas.",
  "site/src/views/proposal_list.Say.accept_all: Accept all": "Aceptar todas",
  "site/src/views/proposal_list.Say.places: {count, plural, one {# place} other {# places}}": "{count, plural, one {# lugar} other {# lugares}}",
  "site/src/views/proposal_list.Say.by_word: Agreed word: {word}": "Palabra acordada: {word}",
  "site/src/views/proposal_list.Say.by_rule: Rule: {rule}": "Regla: {rule}",
  "site/src/views/proposal_list.Say.accept: Accept": "Aceptar",
  "site/src/views/proposal_list.Say.accept_it: Accept: {change}": "Aceptar: {change}",
  "site/src/views/proposal_list.Say.leave: Leave as it is": "Dejar como está",
  "site/src/views/proposal_list.Say.leave_it: Leave as it is: {word}": "Dejar como está: {word}",
  "site/src/views/proposal_list.Say.own: Your own spelling": "Su propia escritura",
  "site/src/views/proposal_list.Say.own_for: Your own spelling for {word}": "Su propia escritura para {word}",
  "site/src/views/proposal_list.Say.use_own: Use": "Usar",
  "site/src/views/proposal_list.Say.use_own_for: Use your spelling for {word}": "Usar su escritura para {word}",
  "site/src/views/proposal_list.Say.needs_word: Your spelling has to be one word.": "Su escritura tiene que ser una sola palabra.",
  "site/src/views/reading.Say.was: Was {word}": "Antes: {word}",
  "site/src/views/reading.Say.so_far: The text so far": "El texto hasta ahora",
  "site/src/views/reading.Say.start_from: Start from": "Partir de",
  "site/src/views/reading.Say.start_from_version: Start from {version}": "Partir de la {version}",
  "site/src/views/shape_picker.Say.apostrophes: Apostrophes": "Apóstrofos",
  "site/src/views/shape_picker.Say.as_pasted: As pasted": "Tal cual",
  "site/src/views/shape_picker.Say.straight: Straight": "Rectos",
  "site/src/views/shape_picker.Say.curly: Curly": "Curvos",
  "site/src/views/shape_picker.Say.exempt_stay: Exempt words keep their own.": "Las palabras exentas conservan los suyos.",
  "site/src/views/shared_text.Say.heading: One text for every reader": "Un solo texto para todos los lectores",
  "site/src/views/shared_text.Say.lead: Wherever you haven’t chosen, this is {version} as it was pasted.": "Donde no han decidido nada, es la {version} tal como la pegaron.",
  "site/src/views/shared_text.Say.file_name: shared-text.txt": "texto-comun.txt",
  "site/src/views/shared_text.Say.open: Still open: {patterns, plural, one {# pattern} other {# patterns}} and {words, plural, one {# word difference} other {# word differences}}.": "Falta decidir: {patterns, plural, one {# patrón} other {# patrones}} y {words, plural, one {# palabra distinta} other {# palabras distintas}}.",
  "site/src/views/shared_text.Say.open_and_split: Still open: {patterns, plural, one {# pattern} other {# patterns}}, {words, plural, one {# word difference} other {# word differences}} and the spelling of {split, plural, one {# word} other {# words}}.": "Falta decidir: {patterns, plural, one {# patrón} other {# patrones}}, {words, plural, one {# palabra distinta} other {# palabras distintas}} y la escritura de {split, plural, one {# palabra} other {# palabras}}.",
  "site/src/views/shared_text.Say.all_decided: Every pattern and every word difference has been decided.": "Ya decidieron todos los patrones y todas las palabras distintas.",
  "site/src/views/shared_text.Say.lone_lead: This story has one version. Wherever you haven’t chosen, it’s as it was pasted.": "Este cuento tiene una sola versión. Donde no han decidido nada, está tal como lo pegaron.",
  "site/src/views/sheet_sections.Say.exempt: Words kept as written": "Palabras que se conservan tal cual",
  "site/src/views/sheet_sections.Say.words: Word choices": "Palabras elegidas",
  "site/src/views/sheet_sections.Say.examples: Examples": "Ejemplos",
  "site/src/views/sheet_sections.Say.open: Still to decide": "Falta decidir",
  "site/src/views/sheet_sections.Say.conventions: Spelling conventions": "Convenciones de escritura",
  "site/src/views/sheet_sections.Say.we_write: We write {form} where others write {other}": "Escribimos {form} donde otros escriben {other}",
  "site/src/views/sheet_sections.Say.we_add: We write {form} where others leave it out": "Escribimos {form} donde otros la omiten",
  "site/src/views/sheet_sections.Say.we_omit: We leave out {other} where others write it": "Omitimos {other} donde otros la escriben",
  "site/src/views/sheet_sections.Say.apostrophe: We write the apostrophe as {mark}": "Escribimos el apóstrofo así: {mark}",
  "site/src/views/sheet_sections.Say.places: Where": "Dónde",
  "site/src/views/sheet_sections.Say.example: {word} (also {other})": "{word} (también {other})",
  "site/src/views/sheet_sections.Say.also: Likewise in": "Igualmente en",
  "site/src/views/sheet_sections.Say.exceptions: Exceptions": "Excepciones",
  "site/src/views/sheet_sections.Say.word: {chosen}, where the other version has {other}": "{chosen}, donde la otra versión dice {other}",
  "site/src/views/sheet_sections.Say.groups: Groups that count as one letter": "Grupos que cuentan como una sola letra",
  "site/src/views/sheet_sections.Say.earlier: Chosen before, with no pattern in this story": "Acuerdos anteriores, sin patrón en este cuento",
  "site/src/views/sheet_sections.Say.we_chose: We chose {form} rather than {other} for some earlier words. That sets no rule for this story.": "Elegimos {form} en lugar de {other} para algunas palabras anteriores. No es una regla para este cuento.",
  "site/src/views/sheet_sections.Say.only_in: Holds only in these words": "Vale solo en estas palabras",
  "site/src/views/side_by_side.Say.exempt: Keep exactly as written": "Conservar tal como está escrita",
  "site/src/views/side_by_side.Say.heading: The two versions, letter by letter": "Las dos versiones, letra por letra",
  "site/src/views/side_by_side.Say.lead: Version A is above, and version B is below. Press a word to look at it closely.": "La versión A va arriba y la B, abajo. Presionen una palabra para verla de cerca.",
  "site/src/views/side_by_side.Say.same: Written alike": "Escritura igual",
  "site/src/views/side_by_side.Say.spelling: Only the spelling differs": "Solo cambia la escritura",
  "site/src/views/side_by_side.Say.word_difference: The words differ": "Cambia la palabra",
  "site/src/views/side_by_side.Say.close: Close": "Cerrar",
  "site/src/views/split_words.Say.heading: {count, plural, one {# word is spelled in more than one way} other {# words are spelled in more than one way}}": "{count, plural, one {# palabra está escrita de más de una manera} other {# palabras están escritas de más de una manera}}",
  "site/src/views/split_words.Say.lead: One press gives a word the same spelling at every place, and each keeps its capitals. If they’re really different words, exempt one.": "Al presionar, la palabra se escribe igual en todos los lugares, y cada uno conserva sus mayúsculas. Si en realidad son palabras distintas, marquen una como exenta.",
  "site/src/views/split_words.Say.throughout: Use {spelling} throughout": "Usar {spelling} en todo el texto",
  "site/src/views/split_words.Say.question: One word, or two?": "¿Una palabra o dos?",
  "site/src/views/split_words.Say.question_lead: The versions differ by these words at one place, and the text still has both.": "Las versiones difieren por estas palabras en un lugar, y el texto todavía tiene las dos.",
  "site/src/views/split_words.Say.different: They are different words": "Son palabras distintas",
  "site/src/views/style_sheet.Say.title: Our style sheet": "Nuestra hoja de estilo",
  "site/src/views/style_sheet.Say.heading: What you’ve agreed": "Lo que han acordado",
  "site/src/views/style_sheet.Say.lead: Hand this out with the story. Its examples come from your own text.": "Repartan esta hoja junto con el cuento. Los ejemplos vienen de su propio texto.",
  "site/src/views/style_sheet.Say.file_name: style-sheet.txt": "hoja-de-estilo.txt",
  "site/src/views/texts.Say.headline: One Quechua story, two ways to write it": "Un cuento en quechua, dos maneras de escribirlo",
  "site/src/views/texts.Say.pitch: Paste both versions, and see them lined up letter by letter. Settle each spelling convention once, and save the discussion for the words that really differ. Neither spelling is wrong, and nothing changes until you choose.": "Peguen las dos versiones y véanlas alineadas letra por letra. Acuerden cada convención una sola vez y guarden la conversación para las palabras que de verdad cambian. Ninguna escritura está mal, y nada cambia hasta que ustedes lo decidan.",
  "site/src/views/texts.Say.try_sample: Try a sample:": "Prueben un ejemplo:",
  "site/src/views/texts.Say.vowels_sample: Three or five vowels": "Tres o cinco vocales",
  "site/src/views/texts.Say.spanish_sample: Spanish-style letters": "Letras a la castellana",
  "site/src/views/texts.Say.paste_here: Paste the story here, or drop a text file": "Peguen el cuento aquí, o suelten un archivo de texto",
  "site/src/views/texts.Say.open_file: Open a file": "Abrir un archivo",
  "site/src/views/texts.Say.open_file_for: Open a file for {version}": "Abrir un archivo para la {version}",
  "site/src/views/texts.Say.unreadable: That file isn’t plain UTF-8 text. Open it in its own program, and paste the story here.": "Ese archivo no es texto simple en UTF-8. Ábranlo con su programa y peguen el cuento aquí.",
  "site/src/views/texts.Say.groups: Groups that count as one letter": "Grupos que cuentan como una sola letra",
  "site/src/views/texts.Say.groups_hint: These are never split. To add one, such as «hu» or «cc», type it and press Enter.": "Nunca se separan. Para agregar uno, como «hu» o «cc», escríbanlo y presionen Enter.",
  "site/src/views/texts.Say.not_a_group: «{entry}» wasn’t added. A group is a letter followed by more letters or an apostrophe.": "No se agregó «{entry}». Un grupo es una letra seguida de más letras o de un apóstrofo.",
  "site/src/views/texts.Say.next_story: Next story, same choices": "Otro cuento, mismos acuerdos",
  "site/src/views/texts.Say.start_over: Start over": "Empezar de nuevo",
  "site/src/views/texts.Say.privacy: Your work is saved in this browser, and is sent nowhere.": "Su trabajo se guarda en este navegador y no se envía a ningún lugar.",
  "site/src/views/texts.Say.erase_texts_question: Erase both versions of this story? Each choice about words that only one version has will be forgotten. Your other choices and letter groups are kept.": "¿Borrar las dos versiones de este cuento? Se olvidará cada decisión sobre palabras que solo tiene una versión. Se conservan sus demás decisiones y los grupos de letras.",
  "site/src/views/texts.Say.earlier_words_go: An earlier story’s choices about words that only one version has will be forgotten too.": "También se olvidarán las decisiones de un cuento anterior sobre palabras que solo tiene una versión.",
  "site/src/views/texts.Say.erase: Erase": "Borrar",
  "site/src/views/texts.Say.erase_question: Erase the texts, the letter groups that you added, your agreements and every choice?": "¿Borrar los textos, los grupos de letras que agregaron, sus acuerdos y todas las decisiones?",
  "site/src/views/texts.Say.one_version: If the story has just one version, paste it in either box. Your agreements will propose spellings for it.": "Si el cuento tiene una sola versión, péguenla en cualquiera de los dos cuadros. Recibirán propuestas según sus acuerdos.",
  "site/src/views/texts.Say.erase_story_question: Erase this story, and what you decided about its proposals? Your agreements, exempt words and letter groups are kept.": "¿Borrar este cuento y lo que decidieron sobre sus propuestas? Se conservan sus acuerdos, las palabras exentas y los grupos de letras.",
  "site/src/views/unreadable.Say.notice: The work saved in this browser can’t be read, and has been left untouched. You can use the page, but it isn’t saving: a reload or a change of language loses what you do.": "No se puede leer el trabajo guardado en este navegador, y se ha dejado tal como está. Pueden usar la página, pero no está guardando: al recargar o cambiar de idioma se pierde lo que hagan.",
  "site/src/views/unreadable.Say.start_afresh: Start afresh": "Empezar desde cero",
  "site/src/views/unreadable.Say.question: Replace the work that can’t be read with what’s on the page now?": "¿Reemplazar el trabajo que no se puede leer por lo que hay ahora en la página?",
  "site/src/views/unreadable.Say.accept: Replace it": "Reemplazarlo",
  "site/src/views/word_cards.Say.heading: Talk over the words that really differ": "Conversen sobre las palabras que de verdad cambian",
  "site/src/views/word_cards.Say.times: {count, plural, one {once} other {# times}}": "{count, plural, one {una vez} other {# veces}}",
  "site/src/views/word_cards.Say.lead: No pattern accounts for these. The word that you choose still follows the patterns that it’s an example of.": "Ningún patrón explica estas diferencias. La palabra que elijan sigue igualmente los patrones de los que es ejemplo.",
  "site/src/views/word_cards.Say.no_differences: There are no word differences. The two versions have the same words.": "No hay palabras distintas. Las dos versiones tienen las mismas.",
  "site/src/views/word_cards.Say.one_off: Letters that no pattern explains": "Letras que ningún patrón explica",
  "site/src/views/word_cards.Say.only_in: Only in {version}": "Solo en la {version}",
  "site/src/views/word_cards.Say.other_words: Different wording": "Otra manera de decirlo",
  "site/src/views/word_cards.Say.held: This stays as in {version}, which has an exempt word here.": "Queda como en la {version}, que aquí tiene una palabra exenta.",
  "site/src/views/wording.Say.no_letter: no letter": "ninguna letra",
  "site/src/views/wording.Say.either: {a} or {b}": "{a} / {b}",
  "site/src/views/wording.Say.anywhere: anywhere in a word": "en cualquier parte de la palabra",
  "site/src/views/wording.Say.after: after {letters}": "después de {letters}",
  "site/src/views/wording.Say.before: before {letters}": "antes de {letters}",
  "site/src/views/wording.Say.at_start: at the start of a word": "al inicio de la palabra",
  "site/src/views/wording.Say.at_end: at the end of a word": "al final de la palabra",
  "site/src/views/wording.Say.two_after: two letters after {letters}": "dos letras después de {letters}",
  "site/src/views/wording.Say.two_before: two letters before {letters}": "dos letras antes de {letters}",
  "site/src/views/wording.Say.elsewhere: The same exchange, without those neighbors": "El mismo cambio, sin esas letras vecinas",
  "site/src/views/wording.Say.both_write: Both versions have {form}": "En las dos versiones: {form}",
  "site/src/views/wording.Say.each_writes: Here A has {a} and B has {b}": "En A, {a}; en B, {b}",
  "site/src/views/wording.Say.no_word: (no word)": "(nada)",
  "site/src/views/wording.Say.rule: {ours} for {other}, {places}": "{ours} en lugar de {other}, {places}",
  "site/src/views/wording.Say.word: {ours} for {pasted}": "{ours} en lugar de {pasted}",
  "site/src/views/wording.Say.stays: {word} stays as it is": "{word} queda como está",
  "deps/extra/data_table/data_table.Say.table_search: Search": "Buscar",
  "deps/extra/data_table/data_table.Say.table_filter: Filter by {column}": "Filtrar por {column}",
  "deps/extra/data_table/data_table.Say.table_filter_in_use: Filter by {column} ({count, number})": "Filtrar por {column} ({count, number})",
  "deps/extra/data_table/data_table.Say.table_yes: Yes": "Sí",
  "deps/extra/data_table/data_table.Say.table_no: No": "No",
  "deps/extra/data_table/data_table.Say.table_number: {n, number}": "{n, number}",
  "deps/extra/data_table/data_table.Say.table_reset: Reset": "Restablecer",
  "deps/extra/data_table/data_table.Say.table_columns: Columns": "Columnas",
  "deps/extra/data_table/data_table.Say.table_resize: Resize {column}": "Cambiar el ancho de {column}",
  "deps/extra/data_table/data_table.Say.table_sort: Sort by": "Ordenar por",
  "deps/extra/data_table/data_table.Say.table_unsorted: Default order": "Orden inicial",
  "deps/extra/data_table/data_table.Say.table_ascending: {column}, ascending": "{column}, ascendente",
  "deps/extra/data_table/data_table.Say.table_descending: {column}, descending": "{column}, descendente",
  "deps/extra/data_table/data_table.Say.table_sort_rank: {column}, sort {rank, number}": "{column}, criterio {rank, number}",
  "deps/extra/data_table/data_table.Say.table_blank: (blank)": "(en blanco)",
  "deps/extra/data_table/data_table.Say.table_loading: Loading…": "Cargando…",
  "deps/extra/data_table/data_table.Say.table_no_rows: Nothing here yet": "Todavía no hay nada",
  "deps/extra/data_table/data_table.Say.table_no_matches: No results": "Sin resultados",
  "deps/extra/data_table/data_table.Say.table_no_matches_hint: Try other words, or fewer filters.": "Prueben con otras palabras o con menos filtros.",
  "deps/extra/data_table/data_table.Say.table_clear_filters: Clear filters": "Quitar los filtros",
  "deps/extra/data_table/data_table.Say.table_select_row: Select {row}": "Seleccionar {row}",
  "deps/extra/data_table/data_table.Say.table_select_page: Select all rows shown": "Seleccionar las filas visibles",
  "deps/extra/data_table/data_table.Say.table_select_all: Select all {total, number}": "Seleccionar las {total, number}",
  "deps/extra/data_table/data_table.Say.table_selected: {count, number} of {total, number} selected": "{count, number} de {total, number} seleccionadas",
  "deps/extra/data_table/data_table.Say.table_clear_selection: Clear selection": "Quitar la selección",
  "deps/extra/data_table/data_table.Say.table_showing: {first, number}–{last, number} of {total, number}": "{first, number}–{last, number} de {total, number}",
  "deps/extra/data_table/data_table.Say.table_page_size: Rows per page": "Filas por página",
  "deps/extra/data_table/pagination.Say.pagination_pages: Pages": "Páginas",
  "deps/extra/data_table/pagination.Say.pagination_page: Page {page, number}": "Página {page, number}",
  "deps/extra/data_table/pagination.Say.pagination_number: {page, number}": "{page, number}",
  "deps/extra/data_table/pagination.Say.pagination_previous: Previous page": "Página anterior",
  "deps/extra/data_table/pagination.Say.pagination_next: Next page": "Página siguiente",
  "document: Two Spellings, One Reader": "Dos escrituras, una lectura",
  "text: Your changes couldn't be saved on this device.": "No se pudieron guardar los cambios en este dispositivo.",
  "text: This page changed before you could answer “{text}”": "La página cambió antes de que respondieran «{text}»",
  "text: A change wasn't kept, because its item has been closed, replaced or removed.": "Un cambio no se guardó, porque su elemento se cerró, se reemplazó o se quitó.",
  "text: Dismiss": "Cerrar",
  "text: This isn't valid.": "Esto no es válido.",
  "text: This page has changed, and your text may not have been saved. You had typed: “{text}”": "Esta página cambió y quizá no se guardó su texto. Habían escrito: «{text}»",
  "text: Something went wrong.": "Algo falló.",
  "text: No matches": "Sin coincidencias",
  "text: Editing": "Editando",
  "text: Remove": "Quitar",
  "text: Removed": "Se quitó",
  "text: Added": "Se agregó",
  "text: Suggestions": "Sugerencias",
  "text: Cancel": "Cancelar",
  "text: OK": "Aceptar",
  "text: Notifications": "Avisos",
  "text: This page did not load fully.": "Esta página no terminó de cargar.",
  "text: This browser is too old for this page, so parts of it may not work.": "Este navegador es muy antiguo para esta página, y algunas partes podrían no funcionar.",
  "text: Reload": "Recargar",
  "text: (what you haven't saved will be lost)": "(se perderá lo que no hayan guardado)"
}
