#!/bin/sh
# Runs the built program, $PROGRAM, in an empty folder.
set -eu

# The same command makes the same notebook.
"$PROGRAM" > printed
"$PROGRAM" again > /dev/null
diff -r notebook again
test "$(grep -c '^Night' printed)" = 4

# Every frame, of a keeper at the limits whose name looks like markup.
"$PROGRAM" odd -n 1 --every 1 --keeper "<b>&'Zoë\" ]]> بی بی" --layer 1 --rest 870 --wall 0 > /dev/null
test "$(ls odd/frames | wc -l)" = 270

# Every file is well-formed, and the playing film shows just what the stills do.
python3 - <<'PYTHON'
import glob, re
import xml.etree.ElementTree as xml

def flat(elements):
    return [(part.tag, part.attrib) for element in elements for part in element.iter()]

for folder, nights in [("notebook", 4), ("odd", 1)]:
    *film, (projector, *poster) = xml.parse(f"{folder}/film.svg").getroot()
    paper = [part for part in film if part.get("display") != "none"]
    assert flat(paper + poster) == flat(xml.parse(f"{folder}/dawn-1.svg").getroot()), "poster"

    cels = []
    for timer, *art in film[len(paper):]:
        begin, length = (int(re.search(r"\d+", timer.get(key))[0]) for key in ["begin", "dur"])
        cels.append((begin, begin + length, art))

    stills = [(f"{folder}/dawn-{night}.svg", night, 269) for night in range(1, nights + 1)]
    stills += [(f"{folder}/season.svg", nights + 1, frame) for frame in [0, 149]]
    assert projector.get("dur") == f"{max(end for _, end, _ in cels)}ms", "loop"
    for name in glob.glob(f"{folder}/frames/*.svg"):
        stills.append((name, *map(int, re.findall(r"\d+", name))))

    for name, night, frame in stills:
        now = ((night - 1) * 270 + frame) * 100
        shown = [part for begin, end, art in cels if begin <= now < end for part in art]
        assert flat(paper + shown) == flat(xml.parse(name).getroot()), name
PYTHON

# A name that's nearly as long as an argument can be.
"$PROGRAM" long -n 1 --every 270 --keeper "$(python3 -c 'print("ab cd " * 20000)')" > /dev/null
