# The shapes of history that tests/load.stet can make, for the other scripts here.
import json
import subprocess


def shapes(condition="true"):
    """The names of the shapes that meet a condition, which is in Stet and is about `shape`."""
    line = f'Shape.all.filter(shape => {condition}).map(shape => shape.name).join(" ")'
    answer = subprocess.check_output(["stet", "eval", "tests/load.stet", "--json", line])
    names = json.loads(json.loads(answer)["lines"][0]["cases"][0]["results"][0]).split()
    assert names, answer
    return names
