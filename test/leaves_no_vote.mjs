#!/usr/bin/env node
// Votes on the built server, in a Chromium whose profile is on disk, and then searches the profile's
// files for the vote. A scene can't do that, since its tab only shows what the page itself stores.
import { spawn } from "node:child_process";
import { randomUUID } from "node:crypto";
import { once } from "node:events";
import fs from "node:fs";
import path from "node:path";
import { setTimeout as sleep } from "node:timers/promises";

const site = process.env.URL;
const password = "a-password";
const folder = fs.mkdtempSync(path.resolve("leaves-no-vote-"));
const children = [];

process.on("exit", () => children.forEach(child => child.kill()));

async function until(what, find) {
  for (let tries = 0; tries < 600; tries++) {
    const found = await Promise.resolve(find()).catch(() => null);
    if (found) return found;
    await sleep(100);
  }

  throw new Error(`gave up waiting for ${what}`);
}

// The server

let log = "";

async function startServer() {
  const settings = { ADMIN_EMAIL: "ann@example.com", ADMIN_PASSWORD: password, SMTP: "log" };
  const server = spawn(process.env.PROGRAM, { cwd: folder, env: { ...process.env, ...settings } });
  children.push(server);
  for (const stream of [server.stdout, server.stderr]) stream.on("data", text => (log += text));
  await until("the server", async () => (await fetch(`${site}/healthz`)).ok);
}

async function post(cookie, route, body) {
  const reply = await fetch(`${site}/_calls/${route}`, {
    method: "POST",
    headers: { cookie, origin: site, "content-type": "application/json", "idempotency-key": randomUUID() },
    body: JSON.stringify(body),
  });
  if (!reply.ok) throw new Error(`${route}: ${await reply.text()}`);
  return reply;
}

// Returns a function that makes calls as this person.
async function signIn(name) {
  const reply = await post("", "account/sign_in", { email: `${name}@example.com`, password });
  const cookie = reply.headers.getSetCookie().map(line => line.split(";")[0]).join("; ");
  return async (route, body = {}) => JSON.parse((await (await post(cookie, route, body)).text()) || "null");
}

async function invite(clerk, name) {
  const since = log.length;
  await clerk("people/invite", { name, email: `${name}@example.com`, role: "judge" });
  const [, code] = await until("an invitation", () => log.slice(since).match(/\/reset#([\w.~-]+)\W/));
  await post("", "reset/set_password", { code, password });
}

// Returns the id of a case that takes votes, with everyone else on its panel.
async function openCase(clerk) {
  const panel = (await clerk("people/candidates")).map(person => person.id);
  const questions = [{ id: 1, text: "A contract?" }, { id: 2, text: "A breach?" }];
  const id = await clerk("drafts/create", { setup: { title: "Marsh v. Tern", questions, panel } });
  const seen = await clerk("drafts/setup_of", { id });
  await clerk("drafts/open", { id, seen, closes_at: new Date(Date.now() + 3_600_000) });
  return id;
}

// The browser

const chromium = [process.env.CHROME, process.env.CHROME_PATH]
  .concat(["chromium", "chromium-browser", "google-chrome"].flatMap(
    name => process.env.PATH.split(":").map(place => path.join(place, name))))
  .find(file => file && fs.existsSync(file));

// Starts Chromium with one tab, and drives it by the DevTools protocol.
async function openBrowser(profile) {
  const flags = ["--headless", "--remote-debugging-pipe", "--no-first-run", "--disable-background-networking"];
  if (process.env.STET_NO_BROWSER_SANDBOX) flags.push("--no-sandbox");
  const browser = spawn(chromium, [...flags, `--user-data-dir=${profile}`, "about:blank"], {
    stdio: ["ignore", "ignore", "ignore", "pipe", "pipe"],
  });
  children.push(browser);

  const awaited = new Map();
  let lastId = 0, unread = "", sessionId;
  const send = (method, params = {}) => new Promise((resolve, reject) => {
    awaited.set(++lastId, ({ result, error }) => (error ? reject(new Error(error.message)) : resolve(result)));
    browser.stdio[3].write(JSON.stringify({ id: lastId, sessionId, method, params }) + "\0");
  });
  browser.stdio[4].setEncoding("utf8").on("data", text => {
    const messages = (unread + text).split("\0");
    unread = messages.pop();
    for (const message of messages.map(json => JSON.parse(json))) {
      awaited.get(message.id)?.(message);
      if (message.method === "Page.javascriptDialogOpening") send("Page.handleJavaScriptDialog", { accept: true });
    }
  });

  const { targetId } = await until("a tab", async () =>
    (await send("Target.getTargets")).targetInfos.find(target => target.type === "page"));
  ({ sessionId } = await send("Target.attachToTarget", { targetId, flatten: true }));
  await send("Page.enable");

  const run = async expression => (await send("Runtime.evaluate", { expression, returnByValue: true })).result.value;
  const middleOf = label => run(`{
    const element = [...document.querySelectorAll("a, button, input, textarea")].find(it =>
      (it.ariaLabel ?? it.labels?.[0]?.textContent ?? it.textContent).trim() === ${JSON.stringify(label)});
    element.scrollIntoView({ block: "center" });
    const box = element.getBoundingClientRect();
    ({ x: box.x + box.width / 2, y: box.y + box.height / 2 });
  }`);

  return {
    async visit(address) {
      await send("Page.navigate", { url: site + address });
      await sleep(1000);
    },
    sees: text => until(text, () => run(`document.body.innerText.includes(${JSON.stringify(text)})`)),
    async click(label) {
      const point = await until(label, () => middleOf(label));
      for (const type of ["mousePressed", "mouseReleased"]) {
        await send("Input.dispatchMouseEvent", { type, ...point, button: "left", clickCount: 1 });
      }
    },
    async type(label, text) {
      await this.click(label);
      await send("Input.insertText", { text });
    },
    async quit() {
      sessionId = undefined;
      send("Browser.close");
      await once(browser, "exit");
    },
  };
}

// The search

const traces = {
  "the answers": /radio.{1,40}\bo(n|ff)\b/s,
  "the amount": /987,?654/,
  "the reasons": /Zebra/,
};

// Chromium saves text as UTF-16, so this takes out the zero bytes.
function tracesIn(profile) {
  const files = fs.readdirSync(profile, { recursive: true, withFileTypes: true }).filter(it => it.isFile());
  return files.flatMap(file => {
    const place = path.join(file.parentPath, file.name);
    const text = fs.readFileSync(place, "latin1").replaceAll("\0", "");
    return Object.keys(traces).filter(name => traces[name].test(text))
      .map(name => `${name} in ${path.relative(folder, place)}`);
  });
}

async function vote(name, id, isSealed) {
  const profile = path.join(folder, name);
  const tab = await openBrowser(profile);
  await tab.visit(`/cases/${id}`);
  await tab.type("Email", `${name}@example.com`);
  await tab.type("Password", password);
  await tab.click("Sign in");
  await tab.click("Yes to question 1");
  await tab.click("Yes to question 2");
  await tab.type("Amount owed", "987654.32");
  await tab.type("Your reasons", "Zebra unsealed");
  if (isSealed) {
    await tab.click("Seal my vote");
    await tab.sees("Sealed. You can change it");
  }

  await sleep(10_000);
  await tab.click("Sign out");
  await tab.sees("Forgot your password?");
  await tab.quit();
  return tracesIn(profile);
}

if (!chromium) {
  fs.writeFileSync(process.env.SKIP_FILE, "Chromium wasn't found.");
  process.exit(0);
}

await startServer();
const ann = await signIn("ann");
for (const name of ["bo", "cy"]) await invite(ann, name);
const id = await openCase(ann);
const found = (await Promise.all([vote("bo", id, false), vote("cy", id, true)])).flat();
for (const trace of found) console.error(`Found ${trace}`);
process.exit(found.length === 0 ? 0 : 1);
