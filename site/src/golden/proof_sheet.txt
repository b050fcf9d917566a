  !               "               #               $               %               &               '
                                                      ▄
   █              █  █               ▄   ▄            █           ▄▄▄▄    ▄▀        ▄█▀█▄         █
  ▄█              █  █               █   █        ▄█▀▀█▀▀▀        █  ██  █▀         █   █         █
  █                                ▄▄█▄▄▄█▄▄      █▄ █▀           ▀█▄█  █▀          █▄▄█▀
  █                                 ▄█  █          ▀▀██▄▄             ▄█▀          ▄▄██   ▄▄
  █                               ▄▄█▄▄▄█▄▄          █  ▀█           ▄█  █▀█▄     █▀  ▀█▄ █
                                    █   █         ▄▄▄█ ▄▄▀          ▄█  ██  █     █     ███
· █             ·               ·   ▀   ▀       ·    █▀▀        ·  █▀    ▀█▀▀   · ▀▀▄▄▄▀▀ ▀█    ·
                                                     ▀

  (               )               *               +               ,               -               .

    █▀            ▀█▄                █ ▄▄
   █                █             ▀▀███▀
  █▀                ▀█            █▀▀█▀▀▄            █
  █                  █               ▀            ▄▄▄█▄▄▄▄
  █                  █                               █                            ▀▀▀▀▀
  █▄                ▄█                               █
·  █▄           ·  ▄█           ·               ·               ·  █            ·               · █
    █▄            █▀                                              █▀

  /               0               1               2               3               4               5

       █▀          ▄▄█▀█▄           ▄█             ▄█▀▀█▄         ▄▄█▀▀█▄              ▄█          █▀▀▀▀▀▀
      █▀          ▄█    ▀█        █▀ █            █▀    ▀█        ▀     ▀█            ▄▀█          █
     ▄█           █      █           █                  ▄█             ▄█▀          ▄█▀ █          █ ▄▄▄
    ▄█            █      █           █                 ▄█            ▀▀█▄▄         ▄█   █          ▀▀▀ ▀▀█
    █             █      █           █               ▄█▀                 █        ██▄▄▄▄█▄▄              █
   █▀             ▀█    ▄█           █             ▄█▀                  ▄█              █               ▄█
· █▀            ·  ▀█▄▄█▀       ·    █          · ██▄▄▄█▀▀      · ▀▀█▄▄█▀       ·       █       · ▀█▄▄▄█▀
  ▀

  6               7               8               9               :               ;               <

     ▄▄█▀         ▄▄█▀▀▀▀█         ▄█▀▀█▄          ▄█▀▀█▄
   ▄█▀                  █▀         █    ▀█        █▀    ▀█                                             ▄▄
  ▄█                   █           █▄  ▄█▀        █     ▄█                                          ▄▄█▀
  █▄█▀▀▀█▄            █▀           ▄██▀█▄         ▀█▄▄▄█▀█        ▀▀               ▀              ▄█▀
  █▀     █           █▀           █▀    ▀█              █▀                                        ▀▀█▄
  █▄    ▄█           █            █      █            ▄█▀                                            ▀█▄
·  ▀█▄▄█▀       ·   █▀          · ▀▀█▄▄█▀▀      ·   █▀▀         · █             ·  █            ·
                                                                                  █▀

  =               >               ?               A               B               C               D

                                  ▄▄█▀▀█▄             ██          ▄█▀▀█▄▄           ▄▄█▀▀█▄       █▀▀█▄▄▄
                  ▄▄              ▀     █            ▄██▄         █     ▀█         █▀     ▀       █     ▀█▄
     ▄▄▄▄          ▀█▄                 ▄█           ▄█  █         █    ▄▄█        █▀              █       █
  ▀▀▀▀               ▀▀█▄            ▄█▀            █   ▀█        █ ▀▀▀█▄▄        █               █       █▀
  ▄▄▄▄▄▄▄           ▄▄█▀             █             ██▄▄▄██▄       █      ▀█       █               █       █
                  ▄█▀                             ▄█      █       █     ▄█▀       ▀█      ▄       █     ▄█▀
·               ·               ·    █          · █       ▀█    · █▄▄▄█▀▀       ·  ▀▀█▄▄█▀▀     · █▄▄█▀▀▀


  E               F               G               H               I               J               K

  ▄▄▄▀▀▀▀▀        ▄▄▄▀▀▀▀▀          ▄▄█▀▀█▄       █       █       █                     █         █     ▄█
  █               █                █▀             █       █       █                     █         █   ▄█▀
  █               █               █▀              █       █       █                     █         █ ▄█▀
  █▀▀▀▀▀▀         █▄▄▄█▀▀         █    ▄▄▄▄▄      █▄▄▄▄▄█▀█       █                     █         ██▀█▄
  █               █               █    ▀  ▄█      █       █       █                     █         █   █▄
  █               █               ▀█     ▄█       █       █       █               █▄   ▄█         █    ▀█▄
· █▄▄▄▄█▀▀      · █             ·  ▀▀█▄▄█▀      · █       █     · █             ·  ▀█▄█▀        · █      ▀█


  L               M               N               O               P               Q               R

  █                █▄      ▄█     █▄      █         ▄▄█▀▀█▄       ▄█▀▀█▄▄▄          ▄▄█▀▀█▄       ▄█▀▀█▄▄▄
  █                ██▄    ▄██     ██▄     █        █▀     ▀█      █      █         █▀     ▀█      █      █
  █                █ █▄  ▄█ █     █ ▀█    █       █        █      █      █▀       █        █      █      █
  █               █▀  █▄▄█  █     █  ▀█   █       █        █      █   ▄▄█▀        █        █      █ ▄▄▄█▀▀
  █               █    ██   █     █   ▀█▄ █       █        █      █▀▀▀▀           █     ▄  █      █ ▀█▄
  █               █         ▀█    █     █▄█       ▀█      █▀      █               ▀█    ▀██▀      █    ▀█▄
· █▄▄▄█▀▀▀      · █          █  · █      ▀█     ·  ▀▀█▄▄█▀▀     · █             ·  ▀▀█▄▄█▀▀█▄   · █      ▀█
                                                                                            ▀

  S               T               U               V               W               X               Y

   ▄▄█▀▀█▄        ▄▄▄██▀▀▀▀▀      █       █       █       █▀      █           █   ▀▄     ▄▀       █▄      █
  █▀                  █           █       █       ▀█      █       █▄          █    ▀█   █▀         █▄   ▄█▀
  ▀█▄                 █           █       █        █▄    █         █   ▄█▄   ▄▀     ▀█ █▀           █▄ ▄█
    ▀▀▀█▄             █           █       █         █   ▄▀         █   █ █   █       ██▄             ▀█▀
         █            █           █       █         ▀█ ▄█          ▀█ █▀ ▀█ █▀      ▄█ █▄             █
  ▄      █▀           █           █▄     █▀          █▄█            █▄█   █▄█      █▀   ▀▄            █
· ▀▀█▄▄█▀▀      ·     █         ·  ▀█▄▄█▀▀      ·     █▀        ·    █     █▀   · █▀     ▀█     ·     █


  Z               [               ]               _               a               b               c

  ▄▄▄█▀▀▀█▀       █▀▀▀            ▀▀▀█                                            █
        █▀        █                  █                                            █
       █▀         █                  █                             ▄█▀▀▀█         █▄█▀▀█▄          ▄█▀▀█▄
     ▄█           █                  █                            █▀    █         ██    █         █▀
    ▄█            █                  █                            █     █         █     █▀        █
   █▀             █                  █                            █    ▄█         █    ▄█         █▄
· ██▄▄▄█▀▀▀     · █             ·    █          ·               · ▀█▄▄█▀▀█      · ██▄▄█▀        ·  ▀█▄▄█▀
                  █▄▄▄            ▄▄▄█            ▀▀▀▀▀▀▀▀▀

  d               e               f               g               h               i               j

        █▀                          ▄█▀▀▀                         █               ▄                  ▄
        █                           █                             █
   ▄█▀▀▀█          ▄█▀▀▀█         ▄▄█▄▄▄           ▄█▀▀▀█         █ ▄█▀█▄         █                  █
  █▀    █         █▀    █           █             █▀    █         ██    █         █                  █
  █     █         █▄▄█▀▀▀           █             █     █         █     █         █                  █
  █    ▄█         █▄                █             █▄  ▄██         █     █         █                  █
· ▀█▄▄█▀▀█      ·  ▀█▄▄█▀       ·   █           ·  ▀▀▀▀ █       · █     █       · █             ·    █
                                                       ▄█                                           ▄█
                                                   ▀▀█▀▀                                          ▀▀▀
  k               l               m               n               o               p               q

  █               █
  █               █
  █   ▄█▀         █               █▄█▀▀▄▄█▀▀▄     █ ▄█▀█▄          ▄█▀▀▀▄         █▄█▀▀█▄          ▄█▀▀▀█
  █ ▄█▀           █               ██   ██   █     ██    █         █▀    ▀█        ██    █         █▀    █
  ██▀█            █               █    █    █     █     █         █      █        █     █▀        █     █
  █  ▀█▄          █               █    █    █     █     █         █▄    ▄█        █    ▄█         █    ▄█
· █    ▀█       · ▀█▄           · █    █    █   · █     █       ·  ▀█▄▄▀▀       · ██▄▄█▀        · ▀█▄▄█▀█
                                                                                  █                     █
                                                                                  █                     █
  r               s               t               u               v               w               x

                                    ▄
                                    █
  █▄▄▀▀▀          ▄█▀▀▀█          ▄▄██▀▀          █     █         █     ▄▀        █         █     ▀▄   ▄█
  ██              █▄                █             █     █         ▀█    █         █▄  ▄█▄  ▄█      ▀█▄▄▀
  █                ▀▀▀█▄            █             █     █          █▄  █           █  █ █  █        ▄██
  █                    ▀█           █             █    ██           █▄█▀           ▀██▀ ▀██▀       ▄█ ▀█
· █             · ▀█▄▄█▀        ·   ▀█▄█        · ▀█▄█▀▀█▄      ·    █▀         ·   █▀   ██     · █▀   ▀█


  y               z               ~               ¡               ¿               Æ               Ø

                                                                                        ▄▄▄█▀▀▀▀    ▄▄█▀▀██▀
                                                                                       █▀█         █▀   ▄█▀█
  █     ▄█        ▀▀▀▀▀██                         ▀█                 ▀█               █▀ █        █    ▄█  █
  ▀█    █             █▀          ▄▄▄▄▄ ▄▄                                          ▄█▀  █▀▀▀▀▀   █   ▄█   █
   ▀█  █▀           ▄█▀           ▀   ▀▀▀         █                  █▀            ▄█▄▄▄▄█        █  ▄▀    █
    ▀██▀           ▄█                             █                ▄█▀             █     █        ▀██▀    █▀
·    ██         · ██▄▄▄▄▄       ·               · █             · █▀            · █▀     █▄▄▄█▀▀·  █▀█▄▄█▀▀
    ▄█                                            █               █▄   ▄▄                          ▀
  ▀▀▀                                             ▀                ▀▀▀▀▀
  ß               æ               ø               ı               Œ               œ               –

   ▄█▀▀█▄                                                           ▄▄▄█▀█▀▀▀▀▀▀
  █▀    █                               ▄▄                         █▀    █
  █   ▄█▀          █▀▀▀█▄█▀▀▀█     ▄█▀▀██         █               █▀     █         ▄█▀▀█▄▄█▀▀█▄
  █  ▀▀█▄              ██    █    █▀  ▄▀▀█        █               █      █▀▀▀▀▀   █▀    ██    █
  █     ▀█        ▄▄▄▀▀██▀▀▀▀     █  █▀  █        █               █      █        █     █▄▄█▀▀▀   ▀▀▀▀▀▀▀▀
  █      █        █    ██         █▄█▀  ▄█        █               ▀█     █        █▄   ▄█▄
· █  ▄▄█▀▀      · ▀█▄▄▀▀▀█▄▄█▀  ·  ██▄▄▀▀       · █             ·  ▀▀█▄▄▄█▄▄▄▀▀▀·  ▀█▄█▀ ▀█▄▄█▀ ·
                                  ▀▀

  —               ‘               ’               “               ”               …               I, as a word

                  ▄█               █              ▄█ ▄█            █  █                           ▀▀█▀▀▀
                  █               ▄█              █  █            ▄█ ▄█                             █
                                                                                                    █
                                                                                                    █
  ▀▀▀▀▀▀▀▀▀▀▀▀▀                                                                                     █
                                                                                                    █
·               ·               ·               ·               ·               · █   █   █     · ▄▄█▄▄▄


  accent of è     accent of é     accent of ê     accent of ẽ     accent of ē     accent of ë     accent of e̊
                                                                                                    ▄▄▄▄
    ▀█▄              █▀            ▄█▀█▄           █▀█▄█▀          ▄▄▄▄▄            ▄  ▄            █▄▄█
                                                                                                     ▀




·               ·               ·               ·               ·               ·               ·


  accent of ě     accent of ȩ     accent of ģ
                                     ▄█
   ▀█▄█▀                             █





·               ·    ▄▄         ·
                      █
                    ▀▀▀
