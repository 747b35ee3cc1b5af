#!/usr/bin/env node
// Plants each bug of bugs.mjs in a copy of the project, and fails unless every check that's listed
// for it then fails. Run it from the project's top. With words, it plants just the bugs whose
// titles have one of them.
import assert from "node:assert/strict";
import { execFileSync, spawnSync } from "node:child_process";
import { cpSync, mkdtempSync, readFileSync, rmSync, writeFileSync } from "node:fs";
import { tmpdir } from "node:os";
import { join } from "node:path";
import { bugs } from "./bugs.mjs";

const words = process.argv.slice(2);
const chosen = bugs.filter((bug) => words.length === 0 || words.some((word) => bug.title.includes(word)));
assert(chosen.length > 0, "No bug has such a title.");

const project = mkdtempSync(join(tmpdir(), "planted-"));

function commandFor(check) {
  if (check === "check" || check === "prove") return `stet ${check}`;
  if (check.endsWith(".mjs")) return `stet build && SITE=site/tmp/site test/${check}`;
  return `stet test site/src/${check}`;
}

function passes(check) {
  return spawnSync(commandFor(check), { cwd: project, shell: true, stdio: "ignore" }).status === 0;
}

// Returns the checks that missed it.
function plant({ title, file, from, to, caughtBy }) {
  const path = join(project, "site/src", file);
  const source = readFileSync(path, "utf8");
  assert.equal(source.split(from).length, 2, `"${title}" has to match just one place in ${file}.`);
  writeFileSync(path, source.split(from).join(to));

  // Code that didn't compile would fail every check, and show nothing.
  assert(passes("check"), `"${title}" doesn't compile.`);
  const missedBy = caughtBy.filter(passes);
  writeFileSync(path, source);
  return missedBy;
}

try {
  for (const file of execFileSync("git", ["ls-files"], { encoding: "utf8" }).trim().split("\n")) {
    cpSync(file, join(project, file));
  }

  for (const check of new Set(chosen.flatMap((bug) => bug.caughtBy))) {
    assert(passes(check), `\`${commandFor(check)}\` fails with no bug planted.`);
  }

  for (const bug of chosen) {
    const missedBy = plant(bug);
    console.log(missedBy.length === 0 ? `caught: ${bug.title}` : `MISSED by ${missedBy.join(", ")}: ${bug.title}`);
    if (missedBy.length > 0) process.exitCode = 1;
  }
} finally {
  rmSync(project, { recursive: true, force: true });
}
