#!/usr/bin/env python3
# Every file is well-formed, and the playing film shows just what the stills do.
import glob, os, re, subprocess
import xml.etree.ElementTree as xml

def flat(elements):
    return [(part.tag, part.attrib) for element in elements for part in element.iter()]

def span(timer):
    begin, length = (int(re.search(r"\d+", timer.get(key))[0]) for key in ["begin", "dur"])
    return range(begin, begin + length)

# The art that a page shows at this time, going by its timers and the film's style.
def showing(page, style, now):
    running = [timer for timer in page.findall("{*}set") if now in span(timer)]
    classes = running[-1].get("to").split() if running else []
    cels = {cel: cel.get("display") for cel in page.findall("{*}g")}
    for selectors, display in re.findall(r"(.*){display:(\w+)}", style.text):
        picked = {inner for outer, inner in re.findall(r"\.(\w+)>\.(\w+)", selectors) if outer in classes}
        cels.update({cel: display for cel in cels if picked.intersection(cel.get("class").split())})
    return [part for cel, display in cels.items() if display != "none" for part in cel]

# Runs the program, whose film should have nights `first` to `last`.
def check(folder, first, last, options):
    subprocess.run([os.environ["PROGRAM"], folder, *options], stdout=subprocess.DEVNULL, check=True)
    *film, style, (projector, *poster) = xml.parse(f"{folder}/film.svg").getroot()
    paper = [part for part in film if part.find("{*}set") is None]
    pages = film[len(paper):]
    assert flat(paper + poster) == flat(xml.parse(f"{folder}/dawn-{first}.svg").getroot()), "poster"

    end = max(span(timer).stop for page in pages for timer in page.findall("{*}set"))
    assert span(projector) == range(end) == range((last - first + 1) * 27000 + 15000), "loop"

    stills = [(f"{folder}/dawn-{night}.svg", night, 269) for night in range(1, last + 1)]
    stills += [(f"{folder}/season.svg", last + 1, frame) for frame in [0, 149]]
    for name in glob.glob(f"{folder}/frames/*.svg"):
        stills.append((name, *map(int, re.findall(r"\d+", name))))

    for name, night, frame in stills:
        if night < first:
            continue
        now = ((night - first) * 270 + frame) * 100
        shown = [part for page in pages for part in showing(page, style, now)]
        assert flat(paper + shown) == flat(xml.parse(name).getroot()), name

check("notebook", 1, 4, [])

# Every frame, of a keeper at the limits whose name looks like markup.
name = "<b>&'Zoë\" ]]> بی بی"
check("odd", 1, 1, ["--keeper", name, *"-n 1 --every 1 --layer 1 --rest 870 --wall 0".split()])

# Too many nights for the film, which leaves out the first two.
check("twelve", 3, 12, "-n 12 --every 100".split())
