#!/bin/sh
# Runs each command on a corpus as large as years of fieldwork: 200,000 words in 100 texts, about
# half of them confirmed. Set WORDS_PER_TEXT to try another size.
set -e

python3 - <<'PY'
import json, os, random

random.seed(1)
syllables = [c + v for c in "ptkmnŋswlr" for v in "aeiouɨ"]
stems = sorted({"".join(random.choices(syllables, k=3)) for _ in range(4000)})
weights = [1 / rank for rank in range(1, len(stems) + 1)]

def word(stem, is_confirmed):
    parts = [(stems[stem], f"stem{stem}")]
    if random.random() < 0.4:
        parts.insert(0, random.choice([("na", "1SG"), ("yu", "2SG"), ("ol", "3PL")]))
    if random.random() < 0.6:
        parts.append(random.choice([("im", "TR"), ("pa", "PST"), ("ŋe", "FUT")]))
    made = {"spelling": "".join(form for form, _ in parts)}
    if is_confirmed and stem % 10 != 9:
        made["decision"] = {"confirmed": [{"spelling": f, "gloss": g} for f, g in parts]}
    return made

texts = []
for number in range(100):
    drawn = random.choices(range(len(stems)), weights, k=int(os.environ.get("WORDS_PER_TEXT", 2000)))
    words = [word(stem, number % 2 == 0) for stem in drawn]
    lines = [{"words": words[at : at + 10]} for at in range(0, len(words), 10)]
    texts.append({"name": f"t{number}", "is_private": number % 10 == 4, "lines": lines})
with open("glosses.json", "w") as file:
    json.dump({"texts": texts}, file)
PY

# Checks that the command succeeds, and prints the pattern.
expect() {
  pattern=$1
  shift
  "$PROGRAM" "$@" > out
  grep -q -- "$pattern" out || { echo "$*: expected $pattern, but got: $(head -n 3 out)"; exit 1; }
}

expect '^t99 ' texts
expect '?1SG-stem0-TR' show t1
expect 'Left out: 10 private texts' unknown
expect '^im=TR ' dictionary
expect 'stem0-TR' examples im=TR
expect 'is confirmed here\|known' why t0:1.1
expect 'until another analysis fits it' reject t3:1.1
expect ', rejected here$' why t3:1.1
expect '^Confirmed t1:' accept t1
expect '^t4 (private): .* changed, in lines' correct im=TR TRANS
expect '→ .* i=A m=B' divide im=TRANS i=A m=B
expect '^Removed t0' remove t0 --force

# Answers every word on a text's sheet, with its first suggestion if it has one.
answer() {
  "$PROGRAM" sheet "$1" | awk '!seen[$1]++' | sed -E 's/ \?\?? / /; s/=$/=new/' > answers
}

expect '^200\.10 ' sheet t5
mv out untouched
expect '^Nothing new' fill t5 untouched
test "$(cat out)" = 'Nothing new to confirm.'
answer t5
expect '^Confirmed t5:200.10' fill t5 answers
test -z "$("$PROGRAM" sheet t5)"

# All those lines, as two parts of one story, are merged with nothing lost or reordered.
python3 - <<'PY'
import json

lines = [line for text in json.load(open("glosses.json", "rb"))["texts"] for line in text["lines"]]
half = len(lines) // 2
parts = [("end", lines[half:]), ("story", lines[:half])]
with open("parts.json", "w") as file:
    json.dump({"texts": [{"name": n, "is_private": False, "lines": l} for n, l in parts]}, file)
PY
expect '^Merged end into story, as lines ' --notebook parts.json merge story end
python3 - <<'PY'
import json

lines = [line for text in json.load(open("glosses.json", "rb"))["texts"] for line in text["lines"]]
[story] = json.load(open("parts.json", "rb"))["texts"]
assert story == {"name": "story", "is_private": False, "lines": lines}
PY

# A transcript with no line breaks is one very long line. No fault or warning is left out.
python3 -c 'print(*(f"w{n}" for n in range(200000)))' > unbroken.txt
expect '200,\?000 words' add unbroken unbroken.txt
answer unbroken
sed 's/=new/x=new/' answers | "$PROGRAM" fill unbroken - 2> faults && exit 1
test "$(grep -c '^gloss: sheet line' faults)" = 200000
sed -E '2,$s/ / ? /' answers > marked
expect '^Nothing new' fill unbroken marked
test "$(grep -c '^Skipped sheet line' out)" = 200000
expect '^Confirmed unbroken:1.200000' fill unbroken answers
expect '^Removed' remove unbroken --force

# A transcript with no spaces is one very long word.
python3 -c 'print("na" * 100000)' > long.txt
expect '1 word' add long long.txt
expect '\*\*\*' show long

# So is one whose spaces have no width.
python3 -c 'import sys; sys.stdout.buffer.write("na\u200b".encode() * 100000)' > pasted.txt
expect '1 word' add pasted pasted.txt
expect '^ *2  nana' unknown

# It doesn't widen every other row of a list.
expect 'long:1.1' unknown
test "$(wc -c < out)" -lt 2000000 || { echo "unknown printed $(wc -c < out) bytes"; exit 1; }
