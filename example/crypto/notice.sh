#!/bin/sh
echo "vendor/COPYING is missing" >&2
exit 1
