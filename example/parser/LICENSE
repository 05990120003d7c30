Copyright 2026 The Parser Authors. Released under the MIT License.
