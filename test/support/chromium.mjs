// Serves the built site on the loopback address, and drives one tab of Chromium by its DevTools pipe.
import { spawn } from "node:child_process";
import { once } from "node:events";
import { mkdtempSync, readFileSync, rmSync } from "node:fs";
import { createServer } from "node:http";
import { tmpdir } from "node:os";
import { extname, join } from "node:path";

const types = { ".html": "text/html", ".js": "text/javascript", ".css": "text/css", ".svg": "image/svg+xml" };

function serve(folder) {
  return createServer((request, response) => {
    const { pathname } = new URL(request.url, "http://127.0.0.1");
    const file = join(folder, pathname === "/" ? "index.html" : pathname);
    try {
      const body = readFileSync(file);
      response.writeHead(200, { "content-type": types[extname(file)] ?? "text/plain" }).end(body);
    } catch {
      response.writeHead(404).end();
    }
  }).listen(0, "127.0.0.1");
}

// Runs in the page before it loads, and gives the tests' code there these ways to drive it.
function addControls() {
  window.sleep = seconds => new Promise(resolve => setTimeout(resolve, seconds * 1000));
  window.until = async find => {
    for (let tries = 0; tries < 3000; tries++) {
      if (find()) return find();
      await sleep(0.01);
    }

    throw new Error(`never came true: ${find}`);
  };
  window.all = selector => [...document.querySelectorAll(selector)];
  window.shows = text => until(() => document.body?.textContent.includes(text));
  window.press = async label => {
    const isIt = button => (button.ariaLabel ?? button.textContent).startsWith(label);
    (await until(() => all("button:enabled:not(.move[aria-pressed=true])").find(isIt))).click();
    await sleep(0);
  };
}

// Opens the site, with `prepare(argument)` run ahead of its own scripts, and gives `steps` two
// functions: one that runs code in the tab, and one that sends it a DevTools command.
export async function withTab(prepare, argument, steps) {
  const server = serve(process.env.SITE);
  await once(server, "listening");
  const profile = mkdtempSync(join(tmpdir(), "chromium-"));
  const flags = ["--headless", "--mute-audio", "--remote-debugging-pipe", `--user-data-dir=${profile}`];

  // Chromium can't start its own sandbox as root.
  if (process.getuid?.() === 0) flags.push("--no-sandbox");
  const chromium = spawn(process.env.CHROME_PATH ?? "chromium", flags, {
    stdio: ["ignore", "ignore", "ignore", "pipe", "pipe"],
  });
  const exited = once(chromium, "exit");

  const waiting = [];
  let unread = "";
  chromium.stdio[4].setEncoding("utf8").on("data", text => {
    const messages = (unread + text).split("\0");
    unread = messages.pop();
    for (const message of messages.map(it => JSON.parse(it))) waiting[message.id]?.(message);
  });

  async function send(method, params = {}, sessionId) {
    const reply = new Promise(resolve => waiting.push(resolve));
    chromium.stdio[3].write(JSON.stringify({ id: waiting.length - 1, method, params, sessionId }) + "\0");
    const { result, error } = await Promise.race([reply, exited.then(() => ({ error: "Chromium ended" }))]);
    if (error ?? result.exceptionDetails) throw new Error(JSON.stringify(error ?? result.exceptionDetails));
    return result;
  }

  const call = (code, value) => `(${code})(${JSON.stringify(value)})`;
  try {
    const { targetId } = await send("Target.createTarget", { url: "about:blank" });
    const { sessionId } = await send("Target.attachToTarget", { targetId, flatten: true });
    await send("Page.enable", {}, sessionId);
    const source = `${call(addControls)};${call(prepare, argument)}`;
    await send("Page.addScriptToEvaluateOnNewDocument", { source }, sessionId);
    await send("Page.navigate", { url: `http://127.0.0.1:${server.address().port}/` }, sessionId);

    // Runs a function in the page as if a person had set it off, so that sound is allowed.
    async function inPage(code, value) {
      const options = { expression: call(code, value), awaitPromise: true, returnByValue: true, userGesture: true };
      return (await send("Runtime.evaluate", options, sessionId)).result.value;
    }

    await steps(inPage, (method, params) => send(method, params, sessionId));
  } finally {
    await send("Browser.close").catch(() => {});
    await exited;
    server.close().closeAllConnections();
    rmSync(profile, { recursive: true, force: true, maxRetries: 5 });
  }
}
