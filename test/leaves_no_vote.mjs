#!/usr/bin/env node
// Votes on the built server, in a Chromium whose profile is on disk, and then searches the profile's
// files for the vote. A scene can't do that, since its tab only shows what the page itself stores.
import { spawn } from "node:child_process";
import { randomUUID } from "node:crypto";
import { once } from "node:events";
import fs from "node:fs";
import path from "node:path";
import { setTimeout as sleep } from "node:timers/promises";

const site = process.env.URL;
const password = "a-password";
const folder = fs.mkdtempSync(path.resolve("leaves-no-vote-"));
const children = [];

process.on("exit", () => children.forEach(child => child.kill()));
setTimeout(() => {
  throw new Error("it hasn't finished in five minutes, so Chromium may not have started");
}, 300_000);

async function until(what, find) {
  for (let tries = 0; tries < 600; tries++) {
    const found = await Promise.resolve(find()).catch(() => null);
    if (found) return found;
    await sleep(100);
  }

  throw new Error(`gave up waiting for ${what}`);
}

// The server

let log = "";

async function startServer() {
  const settings = { ADMIN_EMAIL: "ann@example.com", ADMIN_PASSWORD: password, SMTP: "log" };
  const server = spawn(process.env.PROGRAM, { cwd: folder, env: { ...process.env, ...settings } });
  children.push(server);
  for (const stream of [server.stdout, server.stderr]) stream.on("data", text => (log += text));
  await until("the server", async () => (await fetch(`${site}/healthz`)).ok);
}

async function post(cookie, route, body) {
  const reply = await fetch(`${site}/_calls/${route}`, {
    method: "POST",
    headers: { cookie, origin: site, "content-type": "application/json", "idempotency-key": randomUUID() },
    body: JSON.stringify(body),
  });
  if (!reply.ok) throw new Error(`${route}: ${await reply.text()}`);
  return reply;
}

const call = async (...request) => (await post(...request)).json();

// Returns their cookie.
async function signIn(name) {
  const reply = await post("", "account/sign_in", { email: `${name}@example.com`, password });
  return reply.headers.getSetCookie().map(line => line.split(";")[0]).join("; ");
}

async function invite(clerk, name) {
  const since = log.length;
  await post(clerk, "people/invite", { name, email: `${name}@example.com`, role: "judge" });
  const [, code] = await until("an invitation", () => log.slice(since).match(/\/reset#([\w.~-]+)\W/));
  await post("", "reset/set_password", { code, password });
}

// Returns the id of a case that takes votes, with everyone else on its panel.
async function openCase(clerk) {
  const panel = (await call(clerk, "people/candidates", {})).map(person => person.id);
  const questions = [{ id: 1, text: "A contract?" }, { id: 2, text: "A breach?" }];
  const setup = { title: "Marsh v. Tern", questions, panel, governs: "by_question" };
  const id = await call(clerk, "drafts/create", { setup });
  const seen = await call(clerk, "drafts/setup_of", { id });
  await post(clerk, "drafts/open", { id, seen, closes_at: new Date(Date.now() + 3_600_000) });
  return id;
}

// The browser

const chromium = [process.env.CHROME, process.env.CHROME_PATH]
  .concat(["chromium", "chromium-browser", "google-chrome"].flatMap(
    name => process.env.PATH.split(":").map(place => path.join(place, name))))
  .find(file => file && fs.existsSync(file));

// Starts Chromium with one tab that's signed in, and drives it by the DevTools protocol.
async function openBrowser(profile, cookie) {
  const flags = ["--headless", "--remote-debugging-pipe", "--no-first-run", "--disable-background-networking"];
  if (process.env.STET_NO_BROWSER_SANDBOX) flags.push("--no-sandbox");
  const browser = spawn(chromium, [...flags, `--user-data-dir=${profile}`, "about:blank"], {
    stdio: ["ignore", "ignore", "ignore", "pipe", "pipe"],
  });
  children.push(browser);

  const awaited = new Map();
  let lastId = 0, unread = "", sessionId;
  const send = (method, params = {}) => new Promise((resolve, reject) => {
    awaited.set(++lastId, ({ result, error }) => (error ? reject(new Error(error.message)) : resolve(result)));
    browser.stdio[3].write(JSON.stringify({ id: lastId, sessionId, method, params }) + "\0");
  });
  browser.stdio[4].setEncoding("utf8").on("data", text => {
    const messages = (unread + text).split("\0");
    unread = messages.pop();
    for (const message of messages.map(json => JSON.parse(json))) {
      awaited.get(message.id)?.(message);
      if (message.method === "Page.javascriptDialogOpening") send("Page.handleJavaScriptDialog", { accept: true });
    }
  });

  const { targetId } = await until("a tab", async () =>
    (await send("Target.getTargets")).targetInfos.find(target => target.type === "page"));
  ({ sessionId } = await send("Target.attachToTarget", { targetId, flatten: true }));
  await send("Page.enable");
  await send("Network.enable");
  for (const [, name, value] of cookie.matchAll(/(\S+?)=([^;]*)/g)) {
    await send("Network.setCookie", { name, value, url: site });
  }

  const run = async expression => (await send("Runtime.evaluate", { expression, returnByValue: true })).result.value;
  const middleOf = label => run(`{
    const element = [...document.querySelectorAll("a, button, input, textarea")].find(it =>
      (it.ariaLabel ?? it.labels?.[0]?.textContent ?? it.textContent).trim() === ${JSON.stringify(label)});
    element.scrollIntoView({ block: "center" });
    const box = element.getBoundingClientRect();
    ({ x: box.x + box.width / 2, y: box.y + box.height / 2 });
  }`);

  return {
    run,
    visit: address => send("Page.navigate", { url: site + address }),
    shows: text => run(`document.body.innerText.includes(${JSON.stringify(text)})`),
    sees(text) {
      return until(text, () => this.shows(text));
    },
    async click(label) {
      const point = await until(label, () => middleOf(label));
      for (const type of ["mousePressed", "mouseReleased"]) {
        await send("Input.dispatchMouseEvent", { type, ...point, button: "left", clickCount: 1 });
      }
    },
    async type(label, text) {
      await this.click(label);
      await send("Input.insertText", { text });
    },
    async scrollTo(selector) {
      await send("Emulation.setDeviceMetricsOverride", { width: 800, height: 200, deviceScaleFactor: 1, mobile: false });
      await run(`document.activeElement.blur(); document.querySelector("${selector}").scrollIntoView()`);
    },
    blockCalls: () => send("Network.setBlockedURLs", { urls: ["*/_calls/*"] }),
    async quit() {
      sessionId = undefined;
      send("Browser.close");
      await once(browser, "exit");
    },
  };
}

// The search

const traces = {
  "the answers": /radio.{1,40}\bo(n|ff)\b|answers\W{1,6}(yes|no)\b/s,
  "the amount": /987,?654/,
  "the reasons": /Zebra/,

  // Chromium saves a selector for the element that a tab is scrolled to, and a hash of its text.
  "a part of the form": /html>body>\S*form>/,
};

// Chromium saves text as UTF-16, so this takes out the zero bytes.
function filesWith(pattern, profile) {
  return fs.readdirSync(profile, { recursive: true, withFileTypes: true })
    .filter(entry => entry.isFile())
    .map(file => path.join(file.parentPath, file.name))
    .filter(file => pattern.test(fs.readFileSync(file, "latin1").replaceAll("\0", "")))
    .map(file => path.relative(folder, file));
}

// Types in a field of the script's own, outside the form. If that isn't found, the search is blind.
async function leaveCanary(tab) {
  await tab.run(`{
    const field = document.body.appendChild(document.createElement("textarea"));
    field.ariaLabel = "Canary";
    field.dataset.neverStore = "";
  }`);
  await tab.type("Canary", "Tweet tweet");
}

async function seal(tab) {
  await tab.click("Seal my vote");
  await tab.sees("Sealed. You can change it");
}

async function signOut(tab) {
  await sleep(10_000);
  await tab.click("Sign out");
  await tab.sees("Forgot your password?");
}

// What each judge does between filling in the form and quitting.
const endings = {
  unsealed: signOut,
  async sealed(tab) {
    await seal(tab);
    await signOut(tab);
  },
  async reopened(tab, address) {
    await seal(tab);
    await tab.visit("/guide");
    await tab.sees("What protects a result");
    await tab.visit(address);
    await tab.sees("Sealed. You can change it");
    await sleep(10_000);
  },
  async offline(tab) {
    await tab.blockCalls();
    await tab.click("Seal my vote");
    await sleep(10_000);
  },
  async scrolled(tab) {
    await tab.click("No to question 2");
    await tab.sees("Amount owed in the alternative");
    await tab.scrollTo(".conclusion");
    await sleep(10_000);
    await tab.visit("/guide");
    await tab.sees("What protects a result");
  },
};

// Returns what's wrong with this judge's profile afterward.
async function vote(name, address) {
  const profile = path.join(folder, name);
  const tab = await openBrowser(profile, await signIn(name));
  await tab.visit(address);

  // A click may be dropped before the page's script has come.
  await until("the form to answer", async () => {
    for (const choice of ["No to question 1", "No to question 2", "Yes to question 1", "Yes to question 2"]) {
      await tab.click(choice);
    }

    return tab.shows("you would allow the appeal");
  });

  await tab.type("Amount owed", "987654.32");
  await tab.type("Your reasons", "Zebra unsealed");
  await leaveCanary(tab);
  await endings[name](tab, address);
  await tab.quit();

  const faults = Object.entries(traces).flatMap(([what, pattern]) =>
    filesWith(pattern, profile).map(file => `Found ${what} in ${file}.`));
  if (filesWith(/Tweet tweet/, profile).length === 0) faults.push(`Found no canary in ${name}.`);
  return faults;
}

if (!chromium) {
  fs.writeFileSync(process.env.SKIP_FILE, "Chromium wasn't found.");
  process.exit(0);
}

await startServer();
const ann = await signIn("ann");
for (const name of Object.keys(endings)) await invite(ann, name);
const id = await openCase(ann);
const faults = (await Promise.all(Object.keys(endings).map(name => vote(name, `/cases/${id}`)))).flat();
for (const fault of faults) console.error(fault);
process.exit(faults.length === 0 ? 0 : 1);
