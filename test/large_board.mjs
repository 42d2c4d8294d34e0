#!/usr/bin/env node
// Fills the built server with a board far larger than a real one, reads it back, moves a change
// from every screen, ships them all at once, and clears it. On the way it gets the longest refusals.
// Clearing sends the whole board as it was seen, which makes it the app's largest request.
import assert from "node:assert/strict";
import { spawn } from "node:child_process";
import { once } from "node:events";

const [screenCount, journeyCount, languageCount, stepCount] = [500, 100, 22, 40];
const admin = { email: "admin@example.com", password: "a-password" };
let cookie = "";

async function call(name, args = {}, status = 200) {
  const reply = await fetch(`${process.env.URL}/_calls/${name}`, {
    method: "POST",
    headers: { "content-type": "application/json", cookie },
    body: JSON.stringify(args),
  });
  const body = await reply.text();
  assert.equal(reply.status, status, `${name}: ${body}`);
  cookie ||= reply.headers.getSetCookie().map((line) => line.split(";")[0]).join("; ");
  return JSON.parse(body);
}

async function waitForServer() {
  for (let tries = 0; tries < 300; tries++) {
    if (await fetch(`${process.env.URL}/healthz`).then((reply) => reply.ok, () => false)) return;
    await new Promise((resolve) => setTimeout(resolve, 100));
  }
  throw new Error("the server didn't start");
}

async function fillBoard() {
  const screens = [];
  for (let i = 0; i < screenCount; i++) {
    screens.push(await call("screens/add", { details: { name: `Screen ${i}`, area: "" } }));
  }
  for (let i = 0; i < journeyCount; i++) {
    const steps = screens.slice(i, i + stepCount);
    await call("journeys/add", { details: { name: `Journey ${i}`, steps } });
  }
  const firstWordings = screens.map((screen_id) => ({ screen_id, version: 0 }));
  const me = await call("account/me");
  for (let i = 0; i < languageCount; i++) {
    const name = `Language ${i}`;
    const language_id = await call("languages/add", { details: { name } });
    await call("leads/appoint", { language_id, user_id: me.id });
    const language = { id: language_id, name, renames: 0 };
    await call("readiness/set_ready", { language, screens: firstWordings, is_ready: true });
  }
}

// Gives every screen a change with the longest note, by moving each along by one screen, and then
// announcing another for the first.
async function announceAndMove(screens) {
  const announce = ({ id }) => call("changes/announce", { screen_id: id, note: "த".repeat(200) });
  for (const screen of screens.slice(0, -1)) await announce(screen);
  const { waiting: announced } = await call("overview/get");
  for (const [i, { id, screen_id, moves }] of [...announced.entries()].reverse()) {
    await call("changes/move", { seen: { id, screen_id, moves }, screen_id: screens[i + 1].id });
  }
  await announce(screens[0]);
  const { waiting } = await call("overview/get");
  assert.deepEqual(waiting.slice(0, -1), announced.map((it, i) => ({ ...it, screen_id: screens[i + 1].id, moves: 1 })));
  return waiting;
}

// Has these languages prepare a change to every screen.
async function reword(screens, languages) {
  const waiting = await announceAndMove(screens);
  for (const { id, screen_id } of waiting) {
    await Promise.all(languages.map((it) => {
      const language = { id: it.id, name: it.name, renames: 0 };
      return call("readiness/set_prepared", { language, screen_id, seen: { value: id }, is_ready: true });
    }));
  }
  return waiting;
}

const settings = { ADMIN_EMAIL: admin.email, ADMIN_PASSWORD: admin.password };
const server = spawn(process.env.PROGRAM, { env: { ...process.env, ...settings }, stdio: "ignore" });
try {
  await waitForServer();
  await call("account/sign_in", admin);
  await fillBoard();

  const board = await call("overview/get");
  assert.equal(board.screens.length, screenCount);
  assert.equal(board.journeys.length, journeyCount);
  assert.deepEqual(board.languages.map((it) => it.ready.length), Array(languageCount).fill(screenCount));

  // Every language but the last prepares every change.
  const prepared = board.languages.slice(0, -1);
  const [ready_in, prepared_in] = [board.languages, prepared].map((all) => all.map((it) => it.id));
  const waiting = await reword(board.screens, prepared);
  const marks = waiting.map(({ id, screen_id }) => ({ change_id: id, screen_id, ready_in, prepared_in }));
  const seen = marks.map((it) => ({ marks: { value: it } }));
  const behind = marks.map((it) => ({ marks: { value: { ...it, prepared_in: [] } }, moved_from: board.screens[0].id }));
  const refusal = await call("changes/ship", { seen: behind }, 400);
  assert.equal(JSON.parse(refusal.code).length, 2 * screenCount);
  assert.ok(board.screens.every(({ name }) => refusal.message.includes(`The marks for “${name}”`)));
  await call("changes/ship", { seen });
  assert.deepEqual(
    (await call("overview/get")).languages.map((it) => [it.ready.length, it.out_of_date.length]),
    [...prepared.map(() => [screenCount, 0]), [0, screenCount]],
  );

  const { id, name } = board.languages[0];
  const screens = board.screens.map((it) => ({ screen_id: it.id, version: 0 }));
  const marking = { language: { id, name, renames: 0 }, screens, is_ready: true };
  assert.equal(JSON.parse((await call("readiness/set_ready", marking, 400)).code).length, screenCount);

  const spare = board.screens.at(-1);
  const change = (await reword(board.screens, board.languages)).find((it) => it.screen_id === spare.id);
  await call("screens/delete", { seen: { value: spare } }, 400);
  await call("screens/delete", { seen: { value: spare }, waiting: { change_id: change.id, prepared_in: ready_in } });
  await call("setup/clear", { seen: await call("overview/get") });
  assert.deepEqual(await call("overview/get"), { screens: [], journeys: [], languages: [], waiting: [], wordings: [] });
} finally {
  server.kill();
  await once(server, "exit");
}
