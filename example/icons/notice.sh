#!/bin/sh
echo "Icons $1 by the Design Team, used in $2 under CC BY 4.0."
