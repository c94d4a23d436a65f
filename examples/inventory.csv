model,panel,board,firmware
Dune 14,LX140,K7,1.4
Elm 16,LX140,K7,1.7
Aster 14,LX140,K9,1.2
