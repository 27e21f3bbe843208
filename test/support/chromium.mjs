// Drives the built site in Chromium, in real time. A page test takes one step at a time, and can't
// make two tabs act at once.
import { spawn } from "node:child_process";
import { existsSync, mkdtempSync, readFileSync, rmSync } from "node:fs";
import { createServer } from "node:http";
import { tmpdir } from "node:os";
import { extname, join } from "node:path";
import { setTimeout as sleep } from "node:timers/promises";
import { isDeepStrictEqual } from "node:util";

export { sleep };

const types = { ".html": "text/html", ".js": "text/javascript", ".svg": "image/svg+xml" };

// Calls `use` with a function that makes a fresh browser profile, and stops everything afterward.
export async function withChromium(use) {
  const server = createServer((request, response) => {
    const file = join(process.env.SITE, request.url === "/" ? "index.html" : request.url);
    if (!existsSync(file)) return response.writeHead(404).end();
    response.writeHead(200, { "content-type": types[extname(file)] ?? "text/css" });
    response.end(readFileSync(file));
  });
  await new Promise(resolve => server.listen(0, "127.0.0.1", resolve));
  const origin = `http://127.0.0.1:${server.address().port}`;

  const folder = mkdtempSync(join(tmpdir(), "bead-sieve-"));
  const chromium = spawn(
    process.env.CHROME_PATH || "chromium",
    ["--headless", "--no-sandbox", "--remote-debugging-pipe", `--user-data-dir=${folder}`],
    { stdio: ["ignore", "ignore", "ignore", "pipe", "pipe"] },
  );
  const exit = new Promise(resolve => chromium.on("exit", resolve));
  const send = connect(chromium);
  try {
    await use(() => newProfile(send, origin));
  } finally {
    send("Browser.close").catch(() => chromium.kill());
    await exit;
    server.close();
    server.closeAllConnections();
    rmSync(folder, { recursive: true, force: true, maxRetries: 10 });
  }
}

// Speaks the DevTools protocol, whose messages each end in a zero byte.
function connect(chromium) {
  const waiting = new Map();
  let lastId = 0, unread = "";
  chromium.stdio[4].setEncoding("utf8").on("data", text => {
    const messages = (unread + text).split("\0");
    unread = messages.pop();
    for (const reply of messages.map(message => JSON.parse(message))) {
      waiting.get(reply.id)?.(reply);
      waiting.delete(reply.id);
    }
  });

  return (method, params = {}, sessionId) => new Promise((resolve, reject) => {
    const timer = setTimeout(() => reject(new Error(`${method} got no answer`)), 60_000).unref();
    waiting.set(++lastId, ({ result, error }) => {
      clearTimeout(timer);
      if (error) reject(new Error(`${method}: ${error.message}`)); else resolve(result);
    });
    chromium.stdio[3].write(JSON.stringify({ id: lastId, method, params, sessionId }) + "\0");
  });
}

async function newProfile(send, origin) {
  const { browserContextId } = await send("Target.createBrowserContext");
  return {
    close: () => send("Target.disposeBrowserContext", { browserContextId }),

    // Each tab has a window of its own, so that none is hidden.
    async newTab() {
      const { targetId } =
        await send("Target.createTarget", { url: "about:blank", browserContextId, newWindow: true });
      const { sessionId } = await send("Target.attachToTarget", { targetId, flatten: true });
      return new Tab((method, params) => send(method, params, sessionId), origin);
    },
  };
}

class Tab {
  constructor(send, origin) { Object.assign(this, { send, origin }); }

  // Calls a function in the page, and returns its result.
  async run(code, ...args) {
    const expression = `(${code})(...${JSON.stringify(args)})`;
    const { result, exceptionDetails } =
      await this.send("Runtime.evaluate", { expression, returnByValue: true, awaitPromise: true });
    if (exceptionDetails) throw new Error(`${expression}: ${result.description}`);
    return result.value;
  }

  async visit(address) {
    await this.send("Page.navigate", { url: this.origin + address });
    await this.#drawn();
  }

  async reload() {
    await this.run(() => { window.isOld = true; });
    await this.send("Page.reload");
    await this.#drawn();
  }

  #drawn() {
    const isDrawn = () => !window.isOld && document.querySelector(".hoop") !== null;
    return eventually("the page is drawn", () => this.run(isDrawn).catch(() => false), true);
  }

  texts(selector) {
    return this.run(it => [...document.querySelectorAll(it)].map(one => one.textContent), selector);
  }

  // This clicks as a screen reader does, with no pointer.
  click(selector) {
    return this.run(it => {
      document.querySelector(it).dispatchEvent(new MouseEvent("click", { bubbles: true }));
    }, selector);
  }
}

// Fails unless `read` comes to give what's expected.
export async function eventually(what, read, expected) {
  const deadline = Date.now() + 20_000;
  for (let found; !isDeepStrictEqual(found = await read(), expected); await sleep(20)) {
    if (Date.now() > deadline) {
      throw new Error(`${what}: expected ${JSON.stringify(expected)}, found ${JSON.stringify(found)}`);
    }
  }
}
