street,from,to,meters,one_way,max_width,inspect,heading
Prat,Cuartel,Plaza,120,no,,yes,E
Prat,Plaza,Mercado,110,no,,yes,E
Colón,Plaza,Escuela,140,yes,,yes,N
Baquedano,Iglesia,Mercado,140,yes,,no,S
O'Higgins,Posta,Escuela,120,no,,no,E
O'Higgins,Escuela,Iglesia,110,no,,yes,E
Lautaro,Cuartel,Posta,140,no,,no,N
Los Aromos,Plaza,Cancha,90,no,2.8,yes,S
Costanera,Muelle,Posta,200,no,,yes,E
Pasaje Sur,Mercado,Caleta,60,no,2.2,yes,S
Salida Norte,Iglesia,Ruta 5,400,yes,,yes,NE
