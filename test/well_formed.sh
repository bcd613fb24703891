#!/bin/sh
# Has another program's XML parser read a chart with awkward names, a long gap and a blocked beam.
# It also reads the chart of a route, whose hops must not share ids.
set -e

if ! command -v python3 > /dev/null; then
  echo "python3 isn't installed" > "$SKIP_FILE"
  exit 0
fi

printf 'distance_m,ground_m,trees_m,name\n0,0,0,नाङ्गी\n100,40,9,"<a> & ""b""\001"\n900,0,0,]]>\n' > in.csv
code=0
"$PROGRAM" in.csv --mhz 5800 --stock 4 -o chart.svg 2> err || code=$?
test "$code" -eq 1

printf 'distance_m,ground_m,trees_m\n0,0,0\n200,80,0\n400,88,0\n600,80,0\n800,0,0\n' > dome.csv
"$PROGRAM" dome.csv --mhz 5800 --relays 3 --stock 5 -o route.svg 2> err

python3 - <<'END'
import re
import xml.etree.ElementTree as xml

root = xml.parse("chart.svg").getroot()
assert root.tag == "{http://www.w3.org/2000/svg}svg"
words = " ".join(root.itertext())
assert "From नाङ्गी (A) to ]]> (B)" in words and '<a> & "b"' in words

for name in ["chart.svg", "route.svg"]:
    ids = [element.get("id") for element in xml.parse(name).iter() if element.get("id")]
    assert len(ids) == len(set(ids)), ids
    assert set(re.findall(r"url\(#(.*?)\)", open(name, encoding="utf-8").read())) <= set(ids)
END
