#!/bin/sh
# Runs the built program, $PROGRAM, in an empty folder.
set -eu

# The same command makes the same notebook.
"$PROGRAM" > printed
"$PROGRAM" again > /dev/null
diff -r notebook again
test "$(grep -c '^Night' printed)" = 4

# Every frame, of a keeper at the limits whose name looks like markup.
"$PROGRAM" odd -n 1 --every 1 --keeper "<b>&'Zoë\" ]]> بی بی" --layer 1 --rest 870 --wall 0 > /dev/null
test "$(ls odd/frames | wc -l)" = $((270 + 150))
cmp odd/season.svg odd/frames/frame-02-149.svg

# Too many nights for the film, which leaves out the first two.
"$PROGRAM" twelve -n 12 --every 100 > /dev/null

# Every file is well-formed, and the playing film shows just what the stills do.
python3 - <<'PYTHON'
import glob, re
import xml.etree.ElementTree as xml

def flat(elements):
    return [(part.tag, part.attrib) for element in elements for part in element.iter()]

def span(timer):
    begin, length = (int(re.search(r"\d+", timer.get(key))[0]) for key in ["begin", "dur"])
    return range(begin, begin + length)

# The art that a page shows at this time, going by its timers and the film's style.
def showing(page, style, now):
    running = [timer for timer in page.findall("{*}set") if now in span(timer)]
    classes = running[-1].get("to").split() if running else []
    cels = {cel: cel.get("display") for cel in page.findall("{*}g")}
    for selectors, display in re.findall(r"(.*){display:(\w+)}", style.text):
        picked = {inner for outer, inner in re.findall(r"\.(\w+)>\.(\w+)", selectors) if outer in classes}
        cels.update({cel: display for cel in cels if picked.intersection(cel.get("class").split())})
    return [part for cel, display in cels.items() if display != "none" for part in cel]

for folder, first, last in [("notebook", 1, 4), ("odd", 1, 1), ("twelve", 3, 12)]:
    *film, style, (projector, *poster) = xml.parse(f"{folder}/film.svg").getroot()
    paper = [part for part in film if part.find("{*}set") is None]
    pages = film[len(paper):]
    assert flat(paper + poster) == flat(xml.parse(f"{folder}/dawn-{first}.svg").getroot()), "poster"

    end = max(span(timer).stop for page in pages for timer in page.findall("{*}set"))
    assert span(projector) == range(end) == range((last - first + 1) * 27000 + 15000), "loop"

    stills = [(f"{folder}/dawn-{night}.svg", night, 269) for night in range(1, last + 1)]
    stills += [(f"{folder}/season.svg", last + 1, frame) for frame in [0, 149]]
    for name in glob.glob(f"{folder}/frames/*.svg"):
        stills.append((name, *map(int, re.findall(r"\d+", name))))

    for name, night, frame in stills:
        if night < first:
            continue
        now = ((night - first) * 270 + frame) * 100
        shown = [part for page in pages for part in showing(page, style, now)]
        assert flat(paper + shown) == flat(xml.parse(name).getroot()), name
PYTHON

# A name that's nearly as long as an argument can be.
"$PROGRAM" long -n 1 --every 270 --keeper "$(python3 -c 'print("ab cd " * 20000)')" > /dev/null

# A run that fails partway leaves the earlier film, but not the earlier season's result.
if (trap '' XFSZ; ulimit -f 4000; "$PROGRAM" again -n 12 --keeper Ada > /dev/null 2>&1); then exit 1; fi
grep -q Ada again/dawn-1.svg
test ! -e again/season.svg
cmp notebook/film.svg again/film.svg
