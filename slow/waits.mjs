#!/usr/bin/env node
// Times the built page in Chromium, for 2,500 students with and without their sets on file. It
// fails if the sets multiply a wait by more than a college's `limit`. Run it on a quiet machine:
//
//     stet build && slow/waits.mjs [part of a college's name]
import { spawn } from "node:child_process";
import { mkdtempSync, readFileSync, rmSync } from "node:fs";
import { createServer } from "node:http";
import { tmpdir } from "node:os";
import { join } from "node:path";

const site = process.env.SITE ?? "site/tmp/site";
const rounds = Number(process.env.ROUNDS ?? 5);
const upTo = (count) => Array.from({ length: count }, (_, at) => at + 1);
const gaps = ["Drawing", "Ethics", "French", "Geology", "History"];

// Every student passed the same lectures and labs, and five courses that aren't on file.
function alike(sets) {
  const codes = (...kinds) => upTo(sets).flatMap((k) => kinds.map((kind) => `${kind} ${k}`));
  return {
    offered: sets,
    needs: [[Math.min(sets, 4), codes("SCI")], [4, codes("SCI", "LEC", "LAB")]],
    taken: () => upTo(sets).flatMap((k) => [[`B ${k}`, 3], [`L ${k}`, 1]]),
  };
}

// No two are likely to share their lectures, credits and order, and every gap could meet a
// requirement that the sets compete for.
function varied(sets) {
  const offered = 10;
  const codes = (...kinds) => upTo(offered).flatMap((k) => kinds.map((kind) => `${kind} ${k}`));
  function taken(seed) {
    const below = (count) => (seed = (seed * 48271 + 11) % 2147483647) % count;
    const shuffled = (list) =>
      list.map((it) => [below(9973), it]).sort((a, b) => a[0] - b[0]).map((it) => it[1]);
    const lectures = shuffled(upTo(offered)).slice(0, sets);
    const withLab = (k) => [[`B ${k}`, 2 + below(4)], [`L ${k}`, 1 + below(8) / 4]];
    return shuffled(lectures.flatMap(withLab));
  }

  const any = [...codes("SCI", "LEC", "LAB"), ...gaps.map((title) => `OWN ${title}`)];
  return { offered, needs: [[Math.min(sets, 4), codes("SCI")], [4, any]], taken };
}

// The same, but each set counts as the same course of ours as its lecture does.
const rivals = (sets) => ({ ...varied(sets), lecture: "SCI" });

// The same, but each student also passed a course that counts as the same one as a set of theirs.
function repeated(sets) {
  const college = varied(sets);
  function taken(seed) {
    const lines = college.taken(seed);
    return [...lines, [`R ${lines[0][0].slice(2)}`, 4]];
  }

  return { ...college, taken };
}

// A Try without sets became a quarter quicker after the limits were set. So where that's what
// brought a college to its limit, its `tryLimit` allows about the seconds that the limit used to.
const colleges = [
  { name: "3 sets, alike", limit: 2, ...alike(3) },
  { name: "3 sets, varied", limit: 2, tryLimit: 2.5, ...varied(3) },
  { name: "3 sets, with rivals", limit: 2, tryLimit: 2.5, ...rivals(3) },
  { name: "3 sets, one repeated", limit: 3, tryLimit: 3.75, ...repeated(3) },
  { name: "6 sets, alike", limit: 3, ...alike(6) },
  { name: "6 sets, varied", limit: 3, ...varied(6) },
];

function filesFor({ offered, needs, taken, lecture = "LEC" }, hasSets) {
  const ours = upTo(offered).flatMap((k) => [`SCI ${k}`, `LEC ${k}`, `LAB ${k}`]);
  return {
    catalog: [
      "course,title,subject",
      ...ours.map((code) => `${code},${code},Science`),
      ...gaps.map((title) => `OWN ${title},${title},${title}`),
    ],
    requirements: [
      "major,requirement,needs,courses",
      ...needs.map(([count, codes], at) => `Nursing,Need ${at},${count},${codes.join("; ")}`),
      "Nursing,Room,30,ELECTIVE",
    ],
    equivalences: [
      "college,course,counts as",
      ...upTo(offered).flatMap((k) => [
        ...(hasSets ? [`Elm,B ${k} + L ${k},SCI ${k}`] : []),
        `Elm,B ${k},${lecture} ${k}`,
        `Elm,L ${k},LAB ${k}`,
        `Elm,R ${k},SCI ${k}`,
      ]),
    ],
    transcripts: [
      "student,name,major,college,course,title,subject,credits,grade",
      ...upTo(2500).flatMap((id) =>
        [
          ...taken(id).map(([code, credits]) => `${code},Any,Any,${credits}`),
          ...gaps.map((title) => `X ${title},${title},${title},3`),
        ].map((line) => `${id},Student ${id},Nursing,Elm,${line},A`)
      ),
    ],
  };
}

// This runs in the page. It returns the seconds from each press to the next frame.
async function timePresses(files) {
  const frame = () => new Promise((done) => requestAnimationFrame(() => setTimeout(done)));
  async function until(find) {
    for (const end = Date.now() + 120_000; Date.now() < end; await frame()) {
      if (find()) return find();
    }

    throw new Error(`gave up on ${find}`);
  }

  const button = (words) => () =>
    [...document.querySelectorAll("button:enabled")].find((it) =>
      (it.ariaLabel ?? it.textContent).startsWith(words)
    );
  async function press(words) {
    const target = await until(button(words));
    await new Promise((done) => setTimeout(done, 600));
    const start = performance.now();
    target.click();
    await frame();
    return (performance.now() - start) / 1000;
  }

  await press("Files");
  const chosen = new DataTransfer(), input = document.querySelector("input[type=file]");
  for (const name in files) chosen.items.add(new File([files[name].join("\n")], `${name}.csv`));
  input.files = chosen.files;
  input.dispatchEvent(new Event("change", { bubbles: true }));
  const waits = [await press("Use these"), await press("Try Elm"), await press("Rule out Elm")];
  localStorage.clear();
  return waits;
}

const server = createServer(({ url }, response) => {
  const path = url.startsWith("/assets/") ? url : "index.html";
  response.setHeader("content-type", path.endsWith(".js") ? "text/javascript" : "text/html");
  response.end(readFileSync(join(site, path)));
});
await new Promise((done) => server.listen(0, "127.0.0.1", done));

const profile = mkdtempSync(join(tmpdir(), "waits-"));
const chromium = spawn(
  process.env.CHROME_PATH ?? "chromium",
  ["--headless", "--no-sandbox", "--remote-debugging-pipe", `--user-data-dir=${profile}`],
  { stdio: ["ignore", "ignore", "ignore", "pipe", "pipe"] },
);

const waiting = [];
let unread = "";
chromium.stdio[4].on("data", (bytes) => {
  const messages = (unread + bytes).split("\0");
  unread = messages.pop();
  for (const message of messages.map((it) => JSON.parse(it))) waiting[message.id]?.(message);
});

async function send(method, params, sessionId) {
  chromium.stdio[3].write(`${JSON.stringify({ id: waiting.length, method, params, sessionId })}\0`);
  const { result, error } = await new Promise((done) => waiting.push(done));
  if (error || result.exceptionDetails) throw new Error(JSON.stringify(error ?? result));
  return result;
}

async function measure(files) {
  const { targetId } = await send("Target.createTarget", { url: "about:blank" });
  const { sessionId } = await send("Target.attachToTarget", { targetId, flatten: true });
  await send("Page.navigate", { url: `http://127.0.0.1:${server.address().port}/` }, sessionId);
  const expression = `(${timePresses})(${JSON.stringify(files)})`;
  const call = { expression, awaitPromise: true, returnByValue: true };
  const { result } = await send("Runtime.evaluate", call, sessionId);
  await send("Target.closeTarget", { targetId });
  return result.value;
}

const median = (runs, at) => runs.map((run) => run[at]).sort((a, b) => a - b)[runs.length >> 1];

try {
  for (const college of colleges.filter((it) => it.name.includes(process.argv[2] ?? ""))) {
    const plainRuns = [], setRuns = [];
    for (const _ of upTo(rounds)) {
      plainRuns.push(await measure(filesFor(college, false)));
      setRuns.push(await measure(filesFor(college, true)));
    }

    for (const [at, step] of ["open", "try", "rule out"].entries()) {
      const plain = median(plainRuns, at), withSets = median(setRuns, at);

      // A wait of a few frames is too short to compare.
      const limit = (step === "try" && college.tryLimit) || college.limit;
      const isTooSlow = withSets > Math.max(limit * plain, 0.1);
      const times = `${withSets.toFixed(2)} s, and ${plain.toFixed(2)} s without the sets`;
      console.log(`${college.name}, ${step}: ${times}${isTooSlow ? ". TOO SLOW" : ""}`);
      if (isTooSlow) process.exitCode = 1;
    }
  }
} finally {
  chromium.once("exit", () => rmSync(profile, { recursive: true, force: true, maxRetries: 9 }));
  chromium.kill();
  server.close();
}
